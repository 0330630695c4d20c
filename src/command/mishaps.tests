// What becomes of the output folder if a run is cut short, or if someone else is at work there.
import io
import sim
import server/scenarios { CommandResult, check_concurrent, read_file, run_command, write_file }
import ./helpers { names_in, saved_in, tiny_film, with_drawings }

test "however a run is cut short, a folder that has a report has just that run's files"
    with scenarios {
  (cut_short, other) = each(("ell tee", "tee ell tee"), ("tee ell tee", "ell tee"))
  with_drawings(() => {
    expect run_command("{cut_short} --out whole {tiny_film}").exit_code == 0
    expect run_command("{other} --out a {tiny_film}").exit_code == 0
    earlier = saved_in("a")
    outcome = simulate(() => run_command("{cut_short} --out a {tiny_film}"))
    if outcome.exit_code == 0 { expect read_file("a/report.txt") == outcome.stdout }
    if read_file("a/report.txt") is not none {
      expect saved_in("a") == earlier or saved_in("a") == saved_in("whole")
    }

    // The next run is the shorter one, so it can't just write over what was left.
    expect run_command("ell tee --out a {tiny_film}").exit_code == 0
    expect saved_in("a") == if cut_short == "ell tee" { saved_in("whole") } else { earlier }
  })
}

test "the next run leaves no trace of one that was cut short" with scenarios {
  with_drawings(() => {
    _ = simulate(() => run_command("tee ell tee --out a {tiny_film}"))
    expect run_command("ell tee --out a {tiny_film}").exit_code == 0
    expect names_in("a")
      == ["frame-0000.ppm", "frame-0001.ppm", "frame-0002.ppm", "frame-0003.ppm", "report.txt"]
  })
}

test "notes in report.txt survive a run that's cut short, or can't read them" with scenarios {
  with_drawings(() => {
    write_file("a/report.txt", "my notes")
    expect simulate(() => run_command("ell tee --out a {tiny_film}")).exit_code != 0
    expect names_in("a") == ["report.txt"] and read_file("a/report.txt") == "my notes"
  })
}

test "two runs into one folder don't mix their frames" with scenarios {
  with_drawings(
    () => check_concurrent("ell tee --out a {tiny_film}", "tee ell tee --out a {tiny_film}")
  )
}

// What someone who ignores the lock may do to the folder `a`, and to its frame 1.
type Mishap = removed | renamed | emptied | frame_lost | frame_swapped | frame_cut | frame_added

fn Mishap.happen(self) {
  scenarios.main_host().run_function(() => {
    victim: Path = "a/frame-0001.ppm"
    {
      match self {
        :removed => io.remove_tree("a")
        :renamed => io.rename("a", "old")
        :emptied => for name in io.list_names("a") { io.remove("a/{name}") }
        :frame_lost => io.remove(victim)
        :frame_swapped => if io.exists(victim) { io.save(victim, io.read(victim).reversed()) }
        :frame_cut => if io.exists(victim) { io.open_to_write(victim).resize(5) }
        :frame_added => io.save("a/frame-0500.ppm", "P6")
      }
    } catch e {
      panic("{e}")
    }
  })
}

const max_operations = 150

// Films into `a`, over an earlier run, and into `whole` for comparison. Each run of the test calls
// `meddle` before a different one of the file operations, up to the saving of the report. Also
// returns whether the earlier report had gone by then.
fn film_despite(meddle: concurrent fn()) -> (CommandResult, Bool) {
  expect run_command("ell tee --out whole {tiny_film}").exit_code == 0
  expect run_command("tee tee --out a {tiny_film}").exit_code == 0
  operation = each(1..=max_operations)
  (outcome, had_begun) = sim.pause_at_file_operation(
    operation,
    1m,
    () => run_command("ell tee --out a {tiny_film}"),
    _ => {
      found = read_file("a/report.txt")
      if found != read_file("whole/report.txt") { meddle() }
      found is none
    },
  )

  if operation == max_operations { expect had_begun is none and outcome.exit_code == 0 }
  (outcome, had_begun == true)
}

test "whatever befalls the folder, a run saves its report beside its own frames or not at all"
    with scenarios {
  mishap = each(Mishap.all)
  with_drawings(() => {
    (outcome, _) = film_despite(() => mishap.happen())
    if outcome.exit_code == 0 {
      expect saved_in("a") == saved_in("whole")
    } else {
      expect outcome.exit_code == 3 and outcome.stdout == ""
      expect outcome.stderr.starts_with("hedge: a")
      expect read_file("a/report.txt") is none
    }

    expect read_file("old/report.txt") != read_file("whole/report.txt")
  })
}

test "a run leaves alone a folder that has replaced its own" with scenarios {
  mishap = each(Mishap.removed, Mishap.renamed)
  with_drawings(() => {
    expect run_command("tee ell tee --out other {tiny_film}").exit_code == 0
    (outcome, had_begun) = film_despite(() => {
      mishap.happen()
      expect run_command("tee ell tee --out a {tiny_film}").exit_code == 0
    })

    // One that hadn't begun to save may simply take its turn in the new folder.
    if had_begun or outcome.exit_code != 0 {
      expect outcome.exit_code == 3 and saved_in("a") == saved_in("other")
    } else {
      expect saved_in("a") == saved_in("whole")
    }
  })
}

test "notes that are written to report.txt while a run saves its film survive" with scenarios {
  is_frame_lost = each(false, true)
  with_drawings(() => {
    (outcome, had_begun) = film_despite(() => {
      if read_file("a/report.txt") is none {
        write_file("a/report.txt", "my notes")
        if is_frame_lost { Mishap.frame_lost.happen() }
      }
    })

    if had_begun {
      expect outcome.exit_code == 3 and read_file("a/report.txt") == "my notes"
    }
  })
}
