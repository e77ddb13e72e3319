// What the server does with the data folder that it finds at startup.
import server/scenarios { checkpoint, close, remove_file, send_sigterm, start }
import ../plant_file { only_flow }
import ./server { fetch_ten, send_events, sign_in_producer, sign_in_records, with_plant }

with scenarios

fn empty_data_folder() {
  paths = scenarios.main_host().edit_disk(disk => disk.files.keys())
  for path in paths {
    if path.contains("data/") { remove_file(path) }
  }
}

test "an empty data folder starts a new backlog, unless DATA_THERE=1 has the server refuse" {
  with_plant(only_flow(6), () => {
    send_events(1, 1)
    start(["DATA_THERE=1"])
    expect sign_in_producer("kept") == "OK 2"

    send_sigterm()
    empty_data_folder()
    since = checkpoint()
    start(["DATA_THERE=1"])
    expect since.exit_codes() == [2]

    start(["DATA_THERE="])
    expect sign_in_producer("new") == "OK 1"
    close("records")
    sign_in_records("records")
    expect fetch_ten() == ["EMPTY"]
  })
}
