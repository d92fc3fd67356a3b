import clock { FakeClock }
import system { At, FakeDisk, Fs }
import ./town

// A mount on which every read of a file takes this long.
data SlowMount { delay: Duration }

SlowMount is Fs {
  fn read(self, at: At, max_bytes: Int) -> Fs.read {
    if tasks.sleep(@delay) is not :woke { return :timed_out }
    Fs.read(at, max_bytes)
  }

  forward begin,
    write,
    list,
    list_with_stat,
    stat_path,
    prefetch,
    mkdir,
    mkdir_above,
    rename,
    remove
}

// The position file has a bus that's 500 m along the trip out at 08:02.
fn disk_with_bus() -> FakeDisk {
  place = town.point(500)
  row = "12,{town.at("08:02:00")},out,{place.latitude},{place.longitude}"
  var disk = FakeDisk.new()
  disk.files["positions.csv"] = concat(["bus,time,trip_id,latitude,longitude\n{row}\n"])
  disk
}

with Fs, Disk, FileInfo, FileControl = disk_with_bus()
with Clock = FakeClock { ms: town.at("08:02:00").ms() }

test "a file that takes seven seconds to read is read at the second try" {
  schedule = town.schedule(town.trips[..1])
  var watching = Watcher("positions.csv")
  with Fs = SlowMount { delay: 7s } {
    for basis in ["timetable", "live"] {
      _ = tasks.sleep(2s)
      forecast = watching.next_forecast(schedule) else panic("no forecast")
      expect forecast.rows("e2", 1, Clock.now())?.first()?.basis.name == basis
    }
  }

  expect Clock.now() <= town.at("08:02:30")
}

// The whole seconds that each of so many reads goes on for.
fn Watcher.time_reads(edit self, count: Size, delay: Duration) -> List<Int> {
  with Fs = SlowMount { delay } {
    List.filled_by(count, _ => {
      began = Clock.now()
      _ = @read_file() catch _ {}
      (Clock.now() - began).seconds()
    })
  }
}

// A simulated read gives up by itself after 30 s, so this can't reach the limit of five minutes.
test "each read after an abandoned one gets twice as long, until one ends" {
  var watching = Watcher("positions.csv")
  expect watching.time_reads(3, 1h) == [5, 10, 20]
  expect watching.time_reads(4, 12s) == [12, 5, 10, 12]
}
