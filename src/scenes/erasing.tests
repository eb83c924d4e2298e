// What a deleted history leaves in the data folder.
import tasks
import server/scenarios { close, count_files_containing, set_disk_fault, wait }
import ../main { restart, Shutdown, with_server }
import ./client { ask, upload_history, upload_rules }
import ./samples { december, in_full, lines_of, typo_warnings, upload_december }

with scenarios

fn upload_secret(name: Str, secret: Str) {
  upload_history(name, december, "2026-12-01T00:00:00Z door {secret}")
}

test "a deleted history is in no file, nor is one that it replaced, and the other uploads are kept" {
  with_server(() => {
    upload_december()
    listing = ask("LIST")
    secrets = ["ajarsecret", "shutsecret"]
    for secret in secrets { upload_secret("private", secret) }
    expect secrets.all(secret => count_files_containing(secret) > 0)

    expect ask("DELETE HISTORY private") == ["OK"]
    expect secrets.all(secret => count_files_containing(secret) == 0)

    restart(:kill)
    close("client")
    expect ask("LIST") == listing
    expect ask("REPLAY dec idle typo") == ["BEGIN {december}"] + typo_warnings + ["OK"]
  })
}

test "deleting one history also erases what was replaced or deleted under other names" {
  with_server(() => {
    upload_history("ages", "2000-01-01T00:00:00Z 9000-01-01T00:00:00Z")
    for value in ["oldsecret", "open"] {
      upload_history("porch", in_full("17:00 23:00"), in_full("17:00 door {value}"))
    }

    upload_rules("private", "device rulesecret off")
    expect ask("DELETE RULES private") == ["OK"]
    secrets = ["oldsecret", "rulesecret"]
    expect secrets.all(secret => count_files_containing(secret) > 0)

    expect ask("DELETE HISTORY ages") == ["OK"]
    expect secrets.all(secret => count_files_containing(secret) == 0)
    expect ask("LIST") == lines_of("HISTORY porch 17:00 23:00 readings=1; OK")
  })
}

type Slot = Int where 0 <= it < 3
type Errand = put(Slot) | delete(Slot) | restart(Shutdown)

test "whatever came before it, a deletion erases all that was uploaded under that name" (
  errands: List<Errand>,
) {
  set_time_limit(120s)
  with_server(() => {
    expect ask("LIST") == ["OK"]
    var secrets = Map<Slot, List<Text>>()
    for n, errand in errands + [:delete(0), :delete(1), :delete(2)] {
      match errand {
        :put(slot) => {
          reading = "2026-12-01T00:00:00Z door secret{n}."
          expect ask("HISTORY h{slot} {december}; {reading}; END") == ["OK readings=1"]
          secrets.get_or_insert(slot, []).push("secret{n}.")
        }
        :delete(slot) => {
          erased = secrets.swap_remove(slot) else continue
          expect ask("DELETE HISTORY h{slot}") == ["OK"]
          expect erased.all(secret => count_files_containing(secret) == 0)
        }
        :restart(shutdown) => {
          restart(shutdown)
          close("client")
        }
      }

      expect ask("LIST")
        == secrets.keys().sorted().map(slot => "HISTORY h{slot} {december} readings=1") + ["OK"]
    }
  })
}

const not_erased = "ERR down it was deleted, but its readings may still be on disk"

test "whatever fails, a deletion says no more than it did, and loses no other upload" {
  with_server(() => {
    upload_december()
    others = ask("LIST")
    for secret in ["ajarsecret", "shutsecret"] { upload_secret("private", secret) }
    everything = ask("LIST")

    reply = simulate(() => {
      answer = ask("DELETE HISTORY private", on: "writer")
      if answer == ["OK"] { expect count_files_containing("secret") == 0 }
      answer
    })

    restart(:power_loss)
    close("client")
    listing = ask("LIST")
    match reply {
      ["OK"] => expect listing == others and count_files_containing("secret") == 0
      ["ERR down nothing was saved"] => expect listing == everything
      else => expect listing == others or (listing == everything and reply != [not_erased])
    }

    expect ask("REPLAY dec idle typo") == ["BEGIN {december}"] + typo_warnings + ["OK"]
  })
}

test "whatever fails while a history is replaced, deleting it erases both uploads" {
  with_server(() => {
    upload_secret("private", "ajarsecret")
    replacement = "HISTORY private {december}; 2026-12-01T00:00:00Z door shutsecret; END"
    _ = simulate(() => ask(replacement, on: "writer"))
    expect ask("DELETE HISTORY private") == ["OK"]
    expect count_files_containing("secret") == 0
  })
}

test "clients that delete at once each have theirs erased by their own OK, and an upload is kept" {
  with_server(() => {
    for n in 0..3 { upload_secret("h{n}", "secret{n}") }
    _ = simulate(only: [], () => tasks.map_index(4, n => {
      if n == 3 { return upload_secret("kept", "open") }
      expect ask("DELETE HISTORY h{n}", on: "client-{n}") == ["OK"]
      expect count_files_containing("secret{n}") == 0
    }))

    restart(:power_loss)
    expect ask("LIST") == ["HISTORY kept {december} readings=1", "OK"]
  })
}

test "a deletion that can't be erased says so, and is erased within a day or by the next one" {
  with_server(() => {
    upload_secret("private", "ajarsecret")
    upload_secret("other", "open")
    set_disk_fault(:error_after(1))
    expect ask("DELETE HISTORY private") == [not_erased]
    set_disk_fault(:ok)
    if each(false, true) { restart(:kill) }
    expect ask("LIST", on: "reader") == ["HISTORY other {december} readings=1", "OK"]

    if each(false, true) {
      wait(24h)
    } else {
      expect ask("DELETE HISTORY other", on: "reader") == ["OK"]
    }

    expect count_files_containing("ajarsecret") == 0
  })
}
