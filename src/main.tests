// Only this file can see `main`, so it starts the server for the tests in scenes/.
import server/scenarios

with scenarios

pub fn with_server(scene: fn()) {
  scenarios.run(
    main,
    settings: ["COORDINATOR_NAME=cora", "COORDINATOR_PASSWORD=cora password"],
    scene,
  )
}
