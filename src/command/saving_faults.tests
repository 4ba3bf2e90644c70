// --out, when the disk fails, the run is stopped or another run is saving too.
import server/scenarios { check_concurrent, main_host, power_loss, run_command, write_file }
import ../booklet { Booklet, Request }
import ../main { expect_refusal, with_tool }
import ../pictures
import ./week { check_saved, files_in_week, has_only_pages_of }

test "it says so if the pages can't be saved" with scenarios {
  with_tool(() => {
    write_file("taken", "a file")
    expect_refusal(run_command("--out taken"), 3, ["taken"])
  })
}

test "a disk that fills up doesn't leave the new sheet with the old key" with scenarios {
  with_tool(() => {
    saved = run_command("--seed 1 -n 2 --out week")
    before = files_in_week()
    sheet = pictures.pages(Booklet(Request { seed: 2, count: 2 }), :puzzles)[0]
    main_host().edit_disk(disk => { disk.free_bytes = sheet.size + 100 })
    expect_refusal(run_command("--seed 2 -n 2 --out week"), 3, ["the output is incomplete"])
    check_saved(Request { seed: 1, count: 2 }, saved)
    expect files_in_week() == before
  })
}

test "it saves on a disk that can't lock or link, as some shared drives can't" with scenarios {
  with_tool(() => {
    main_host().edit_disk(disk => {
      disk.has_flock = false
      disk.supports_links = false
      disk.supports_new_renames = false
      disk.can_sync_folders = false
    })

    expect run_command("--seed 1 -n 8 --out week").exit_code == 0
    check_saved(Request { seed: 2, count: 2 }, run_command("--seed 2 -n 2 --out week"))
  })
}

test "a save that's stopped or fails mixes no booklets, and running it again mends it"
    with scenarios {
  with_tool(() => {
    expect run_command("--seed 1 -n 26 --out week").exit_code == 0
    request = Request { seed: 2, count: 2 }
    first = simulate(() => run_command("--seed 2 -n 2 --out week"))
    if first.exit_code == 0 {
      check_saved(request, first)
    } else {
      expect has_only_pages_of(request) or has_only_pages_of(Request { seed: 1, count: 26 })
    }

    check_saved(request, run_command("--seed 2 -n 2 --out week"))
    expect files_in_week().size == 3
  })
}

test "a booklet that was saved survives a power cut" with scenarios {
  with_tool(() => {
    expect run_command("--seed 1 -n 26 --out week").exit_code == 0
    saved = run_command("--seed 2 -n 2 --out week")
    power_loss()
    check_saved(Request { seed: 2, count: 2 }, saved)
  })
}

test "two saves at once leave one booklet, as if they had taken turns" with scenarios {
  with_tool(() => {
    if each(false, true) {
      expect run_command("--seed 1 -n 8 --out week").exit_code == 0
    }

    check_concurrent("--seed 2 -n 2 --out week", "--seed 3 -n 2 --out week")
  })
}

test "two saves take turns though they spell the folder differently" with scenarios {
  with_tool(() => {
    if each(false, true) {
      expect run_command("--seed 1 -n 8 --out week/.").exit_code == 0
    }

    check_concurrent("--seed 2 -n 2 --out week/.", "--seed 3 -n 2 --out ./week")
  })
}
