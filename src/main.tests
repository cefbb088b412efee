// The scenes in scenes/ run the real server on a simulated network, disk and clock. Each file there
// has one subject, and scenes/helpers has what they share.
import server/scenarios

pub const office_token = "the-hiring-office-test-token"

// `folder` is the data that the server starts on.
pub fn with_server(folder: [(Str, [u8])] = [], scene: fn()) {
  paths = folder.map(((name, _)) => "data/{name}")
  files = List.filled_by(folder.size, at => (paths[at][..], folder[at].1[..]))
  scenarios.run(main, settings: ["OFFICE_TOKENS=office:{office_token}"], files: files, scene)
}
