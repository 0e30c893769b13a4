// A scene runs the real main on a simulated network and clock. The scenes are in scenes/, with a
// file for each subject.
import server/scenarios

pub fn with_server(options: Str = "", scene: fn()) {
  scenarios.run(
    main,
    settings: "--listen 127.0.0.1:{scenarios.port} {options}".words().list(),
    scene,
  )
}
