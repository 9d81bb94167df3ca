// What the claims mean by a reply that counts its stations, and turns down the right requests.
part of lookup

// Each station is answered in its turn or counted as omitted, and no name is answered twice.
spec fn counts_each_station(request: Request, reply: Reply) -> Bool {
  reply.answers.size + reply.omitted == request.stations.size
    and (every i, answer in reply.answers { answer.name == request.stations[i].name })
    and repeats.all_differ(reply.answers.map(answer => answer.name))
}

// A request is turned down just when a name repeats or the source is out of range, and is told why.
spec fn has_true_status(model: Model, request: Request, reply: Reply) -> Bool {
  (epicenter, depth_km) = (request.source.epicenter(), request.source.depth_km)
  is_covered = model.covers_source(epicenter, depth_km)
  repeats.points_to_first(request, reply.list, reply.name) and match reply.status {
    :ok => reply.name is none and is_covered and reply.reason is none
    :duplicate_names => reply.name is not none and reply.reason is none
    :refused => reply.name is none
      and not is_covered
      and reply.reason is some(reason)
      and model.is_true_of_source(reason, epicenter, depth_km)
  }
}
