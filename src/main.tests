// The tests of the whole server are in scenes/, with a file for each subject. There, requests.tests
// sends their requests, replies.tests reads the replies, and shop.tests sets up a shop.
import server/scenarios

// Runs the real server on a simulated network, disk and clock.
pub fn with_server(scene: fn()) {
  scenarios.run(main, settings: ["OWNER_NAME=boss", "OWNER_PASSWORD=boss password"], scene)
}
