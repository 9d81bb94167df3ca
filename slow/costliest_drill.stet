// Sends the costliest request that we've found to the costliest model. It isn't in test/, since
// `stet test --scripts` uses an unoptimized build, which can't answer it within the time limit.
//
//     stet build && cd tmp && PROGRAM=./main PORT=9000 stet run ../slow/costliest_drill.stet
import settings
import ../test/run

fn main() {
  port = settings.port("PORT") else panic("PORT isn't set")
  run.check_largest_corrected_drill(port, run.thinnest_model(), depth_km: 150)
}
