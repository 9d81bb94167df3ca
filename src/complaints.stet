// Works out the reply to a datagram that can't be read as a request.
import json
import ./protocol { Complaint, Name }

// Says what's wrong with a request, or if there's no room for that, just that something is. Returns
// none for a datagram that gets no reply.
pub fn complain(datagram: [u8], error: json.Error, room: Int) -> Text? {
  if not looks_like_request(datagram) { return none }
  id = readable_id(datagram)
  explained = json.encode(Complaint { id, error: error.public_message() })
  if explained.size <= room { explained } else { json.encode(Complaint { id, error: none }) }
}

// Tells an attempt at a request from other traffic, which gets no reply. Two servers that
// complained about each other's replies would never stop.
fn looks_like_request(datagram: [u8]) -> Bool {
  if datagram.starts_with(`{"status":`) { return false }
  lowercase = datagram.lower_ascii()
  [`"source"`, `"stations"`, "'source'", "'stations'"].any(word => lowercase.contains(word))
}

// The id has to be one that a good request could have, but the rest may be any JSON.
fn readable_id(datagram: [u8]) -> Name? {
  any_json = json.Options { allow_duplicates: true, keep_deeper_raw: true }
  json.parse_with(datagram, any_json).at("id").decode_strict<Name>() catch _ { return none }
}
