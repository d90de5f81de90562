// Releases that fail, are cut off or run at once, and what staff are then told.
import io
import server/scenarios {
  CommandResult, check_all_or_nothing, check_concurrent, run_command, write_file,
}
import ../main {
  by_hand, name_order, names_in, recipients, refusal, restrict_after_release, run_release,
  saved_register, set_clock, with_inquiry,
}

fn cut_off_warning(bundle: Int) -> Text {
  "exhibits: warning: the release of bundle {bundle} was cut off, "
    + "so see that bundles/000{bundle} is sent\n"
}

// Runs a release whose report has no reader.
fn release_unread(options: Str = "") -> CommandResult {
  process = scenarios.start_command("release inquiry {options}")
  process.close_output()
  exit_code = process.wait_for_exit(60s) else panic("a release ends")
  CommandResult { exit_code, stderr: process.stderr() }
}

type Mishap = nothing | unread | disk_fault(after: u8) | mistaken_order | unknown_zone

fn release_with(mishap: Mishap) -> CommandResult {
  match mishap {
    :nothing => run_command("release inquiry")
    :unread => release_unread()
    :disk_fault(after) => {
      scenarios.main_host().edit_disk(disk => { disk.failing_changes = [Int(after) % 80] })
      outcome = run_command("release inquiry")
      scenarios.main_host().edit_disk(disk => disk.failing_changes.clear())
      outcome
    }
    :mistaken_order => {
      write_file("inquiry/orders.txt", "order")
      outcome = run_command("release inquiry")
      write_file("inquiry/orders.txt", "")
      outcome
    }
    :unknown_zone => run_command("TZ=Nowhere release inquiry")
  }
}

fn count_bundles() -> Int {
  run_command("history inquiry").stdout.lines().count(line => line.starts_with("Bundle "))
}

// Gives the next release something to send.
fn list_only_recipient(number: Int) {
  write_file("inquiry/recipients.txt", "recipient {number}\nname: Tom\naudience: public")
}

test "whatever fails, a release happens whole or not at all" with scenarios {
  set_time_limit(300s)
  is_first = each(true, false)
  with_inquiry(() => {
    if not is_first { _ = run_release() }
    write_file("inquiry/orders.txt", name_order)
    check_all_or_nothing("release inquiry", reads: ["history inquiry", "plan inquiry"])
  })
}

test "two commands at once act as if one ran after the other" with scenarios {
  set_time_limit(120s)
  (first, second) = each(("release", "release"), ("release", "plan"), ("plan", "release"))
  with_inquiry(() => check_concurrent("{first} inquiry", "{second} inquiry"))
}

test "a release with reminders takes turns with other commands" with scenarios {
  set_time_limit(120s)
  other = each("release inquiry --remind", "outstanding inquiry")
  with_inquiry(() => {
    restrict_after_release("Jane", "word: Jane")
    _ = run_release()
    set_clock("2027-03-09T00:00:00Z")
    check_concurrent("release inquiry --remind", other)
  })
}

test "nothing goes out from the draft of a release that was cut off" with scenarios {
  with_inquiry(() => {
    write_file("inquiry/bundles/.draft/recipient-2/exhibit-7.txt", "Withdrawn since")
    _ = run_release()
    expect names_in("inquiry/bundles") == ["0001"]
    expect names_in("inquiry/bundles/0001/recipient-2") == ["cover.txt", "exhibit-1.txt"]
  })
}

test "staff are told to send a bundle whose release was cut off, once" with scenarios {
  with_inquiry(() => {
    _ = run_release()
    earlier = saved_register()
    write_file("inquiry/orders.txt", name_order)
    _ = run_release()
    by_hand(() => io.rename("inquiry/register.json", "inquiry/bundles/0002/register.json"))
    write_file("inquiry/register.json", earlier)

    write_file("inquiry/recipients.txt", "{recipients}\nrecipient 3\nname: Tom\naudience: public")
    outcome = run_command("release inquiry")
    expect outcome.stdout.starts_with("Bundle 3") and outcome.stderr == cut_off_warning(2)
    expect run_command("release inquiry").stderr == ""
  })
}

test "wherever the disk fails, staff are told of each bundle that's recorded" with scenarios {
  set_time_limit(120s)
  with_inquiry(() => {
    for changes in 0..1000 {
      // Each round has a page to recall or to restore.
      write_file("inquiry/orders.txt", if changes % 2 == 0 { name_order } else { "" })
      scenarios.main_host().edit_disk(disk => { disk.failing_changes = [changes] })
      first = run_command("release inquiry --uncover")
      has_failed = scenarios.main_host().edit_disk(disk => disk.failing_changes.pop() is none)
      second = run_command("release inquiry --uncover")
      told = first.stdout + second.stdout + second.stderr
      expect second.exit_code == 0 and told.contains("bundles/{(changes + 1).zero_pad(4)}")
      if changes > 0 and not has_failed { return }
    }

    panic("a release makes far fewer changes")
  })
}

test "a recall whose report was lost is named along with the next bundle" with scenarios {
  with_inquiry(() => {
    restrict_after_release("Jane", "word: Jane")
    lost = release_unread()
    write_file("inquiry/exhibits/2.txt", "The ferry left.")
    write_file("inquiry/installments.txt", "installment 1\nto: lawyers, public\nexhibits: 1-2")
    outcome = run_command("release inquiry")
    expect outcome.stdout.starts_with("Bundle 3") and outcome.stderr == cut_off_warning(2)
    expect lost.exit_code == 1 and run_command("release inquiry").stderr == ""
  })
}

test "a cut-off bundle is named though it's been moved, or the register is damaged" with scenarios {
  with_inquiry(() => {
    restrict_after_release("Jane", "word: Jane")
    _ = release_unread()
    by_hand(() => io.remove_tree("inquiry/bundles"))
    saved = saved_register()
    write_file("inquiry/register.json", "")
    expect run_command("release inquiry").stderr
      .starts_with("{cut_off_warning(2)}exhibits: the register is damaged")

    write_file("inquiry/register.json", saved)
    write_file("inquiry/orders.txt", "")
    expect run_command("release inquiry").stderr
      .starts_with("{cut_off_warning(2)}exhibits: recipient 2, exhibit 1: uncovers page 1\n")
    expect run_command("release inquiry --uncover").stderr == cut_off_warning(2)
  })
}

test "a damaged list of unreported bundles isn't taken for an empty one" with scenarios {
  with_inquiry(() => {
    write_file("inquiry/unreported.txt", "two\n")
    expect run_command("release inquiry")
      == refusal("unreported.txt: expected a bundle's number on each line")
  })
}

test "each release warns of just the bundles recorded since the last one that succeeded" (
  rounds: [(Bool, Mishap); 5],
) with scenarios {
  set_time_limit(120s)
  with_inquiry(() => {
    var reported = 0
    for index, (has_news, mishap) in rounds[..] + [(true, :nothing), (false, :nothing)] {
      if has_news { list_only_recipient(index + 3) }
      recorded = count_bundles()
      outcome = release_with(mishap)
      warnings = outcome.stderr.lines().filter(line => line.contains("cut off"))
      expect warnings.map(line => "{line}\n")
        == List.filled_by(recorded - reported, at => cut_off_warning(reported + at + 1))
      match mishap {
        :nothing => expect outcome.exit_code == 0
        :disk_fault(_) => expect outcome.exit_code is 0 | 1
        else => expect outcome.exit_code == 1
      }

      if outcome.exit_code == 0 {
        reported = count_bundles()
        expect reported == recorded or outcome.stdout.ends_with("bundles/000{reported}.\n")
      }
    }
  })
}

test "whenever a release is stopped, staff are told of its bundle though another follows"
    with scenarios {
  set_time_limit(120s)
  loses_power = each(false, true)
  for delay in 0..1000 {
    var has_ended = false
    with_inquiry(() => {
      _ = release_unread()
      list_only_recipient(3)
      stopped = scenarios.start_command("release inquiry")
      has_ended = stopped.wait_for_exit(Duration.from_ms(2 * delay)) is not none
      if loses_power { scenarios.power_loss() } else { stopped.signal(:kill) }

      list_only_recipient(4)
      next = run_command("release inquiry")
      expect next.exit_code == 0 and not (has_ended and next.stderr.contains("cut off"))
      told = next.stdout
        + next.stderr
        + if stopped.stdout().contains("Send each") {
          stopped.stdout() + stopped.stderr()
        } else {
          ""
        }

      for bundle in 1..=count_bundles() { expect told.contains("bundles/000{bundle}") }
    })

    if has_ended { return }
  }

  panic("a release takes far less time")
}

test "a cut-off bundle is named ahead of a mistake in orders.txt" with scenarios {
  with_inquiry(() => {
    _ = run_release()
    write_file("inquiry/unreported.txt", "1\n")
    write_file("inquiry/orders.txt", "order 1\nhide from: pubic\nword: Citizen")
    stderr = cut_off_warning(1)
      + "exhibits: orders.txt line 2: no recipient or installment has the audience 'pubic'\n"
    expect run_command("release inquiry") == CommandResult { exit_code: 1, stderr }
  })
}
