import codec
import sha256
import tasks
import server/scenarios { count_files_containing, kill, start }
import ./lab { add_sample, build, sign_up, upload, upload_file }
import ./main
import ./polymer

with scenarios

test "uploads are listed coldest first, and come back byte for byte after a crash" {
  scenarios.run(main.main, () => {
    ann = sign_up("ann")
    sample = add_sample(ann)
    id = upload(ann, sample, 25).text_at("id")
    expect upload(ann, sample, -5.5).status() == 201
    kill()
    start([])

    listed = ann.get("{sample}/sweeps")
    file = polymer.file_at(25)
    hash = codec.hex(sha256.sha256(file))
    expect listed.int_at("items.size") == 2 and listed.json_at("items.0.temperature") == "-5.500"
    expect listed.json_at("items.1")
      == "\{\"id\":\"{id}\",\"temperature\":25.000,\"points\":16,\"has_loss\":false,"
        + "\"sha256\":\"{hash}\"}"
    expect ann.get("{sample}/sweeps/{id}").body == file
  })
}

test "a file with quotes in the columns that aren't used is read, and kept as it was sent" {
  scenarios.run(main.main, () => {
    ann = sign_up("ann")
    rows = List.filled_by(5, i => "{i + 1},{i + 1}0,3,1\" plate\n")
    for separator in [",", "\t"] {
      sample = add_sample(ann)
      file = ("frequency,modulus,G\",note\n" + rows.join("")).replace(",", separator)
      for bad in [file.replace("10", "10\""), file.trim_suffix("1\" plate\n") + "\"plate\n"] {
        refused = upload_file(ann, sample, "20", bad)
        expect refused.status() == 422 and refused.text_at("error") == "bad_file"
      }

      added = upload_file(ann, sample, "20", file)
      expect added.status() == 201 and added.int_at("points") == 5
      expect ann.get("{sample}/sweeps/{added.text_at("id")}").body == file
    }
  })
}

// Nine readings. The first has the note "dry", and the rest have `note`.
fn file_with_notes(note: Str, is_note_last: Bool = false) -> Text {
  var rows: List<(Text, Text, Text)> = [("frequency", "note", "modulus"), ("1", "dry", "10")]
  for i in 2..=9 { rows.push(("{i}", note, "{i}0")) }
  rows.map(((f, n, m)) => if is_note_last { "{f},{m},{n}\n" } else { "{f},{n},{m}\n" }).join("")
}

test "a file with ditto marks is refused at the first, and nothing is stored" {
  scenarios.run(main.main, () => {
    ann = sign_up("ann")
    sample = add_sample(ann)
    for file in [file_with_notes(`"`), file_with_notes(`"`, is_note_last: true)] {
      for written in [file, file.replace(",", ";"), file.replace("\n", "\r\n")] {
        refused = upload_file(ann, sample, "20", written)
        expect refused.status() == 422 and refused.text_at("error") == "bad_file"
        expect refused.text_at("message").starts_with("line 3: ")
      }
    }

    expect ann.get("{sample}/sweeps").int_at("items.size") == 0
    expect count_files_containing("dry") == 0
  })
}

test "a fault on an earlier line is named before a ditto mark" {
  scenarios.run(main.main, () => {
    ann = sign_up("ann")
    for (first_row, message) in [
      ("1,0,dry", "line 2: frequency and modulus have to be positive numbers"),
      ("1,10", "line 2: a row has a different number of cells than the header"),
      ("1,10,dry", "line 3: a quoted cell can't span lines, and a ditto mark begins one"),
    ] {
      file = file_with_notes(`"`, is_note_last: true).replace("1,10,dry", first_row)
      refused = upload_file(ann, add_sample(ann), "20", file)
      expect refused.status() == 422 and refused.text_at("error") == "bad_file"
      expect refused.text_at("message") == message
    }
  })
}

// README.md gives this as a known limit.
test "a heading that spans lines may take in one that looks like a reading" {
  scenarios.run(main.main, () => {
    ann = sign_up("ann")
    sample = add_sample(ann)
    file = file_with_notes("dry", is_note_last: true).replace("note\n1,10,dry", "\"\n1,10,\"")
    added = upload_file(ann, sample, "20", file)
    expect added.status() == 201 and added.int_at("points") == 8

    built = build(ann, sample, 20)
    expect built.json_at("points.0.log_frequency") == "0.301029996"
    expect built.json_at("points.0.log_modulus") == "1.301029996"
  })
}

test "a note may have quotes and a heading may span lines, but a note can't" {
  scenarios.run(main.main, () => {
    ann = sign_up("ann")
    dry = file_with_notes("dry")
    for file in [
      file_with_notes(`""""`),
      file_with_notes(`"a,b"`),
      file_with_notes(`1" plate`),
      dry.replace("note", "\"note\n(free text)\""),
    ] {
      added = upload_file(ann, add_sample(ann), "20", file)
      expect added.status() == 201 and added.int_at("points") == 9
    }

    two_lines = dry.replace("1,dry", "1,\"dry\nthen wet\"")
    refused = upload_file(ann, add_sample(ann), "20", two_lines)
    expect refused.status() == 422 and refused.text_at("error") == "bad_file"
    expect refused.text_at("message").starts_with("line 2: ")
  })
}

test "a sweep has a loss modulus if its file names storage and loss, and no modulus" {
  scenarios.run(main.main, () => {
    ann = sign_up("ann")
    for (header, row, has_loss) in [
      ("Loss;frequency;Storage", "3;F;7", some("true")),
      ("frequency,modulus,storage,loss", "F,5,7,n/a", some("false")),
      ("frequency,storage", "F,7", none),
      ("frequency,storage,loss", "F,7,0", none),
      ("frequency,storage,loss", "F,7,", none),
    ] {
      sample = add_sample(ann)
      rows = List.filled_by(5, i => row.replace("F", "1e{i}"))
      reply = upload_file(ann, sample, "20", "{header}\n{rows.join("\n")}")
      if has_loss is some(expected) {
        expect reply.status() == 201 and reply.int_at("points") == 5
        expect reply.json_at("has_loss") == expected
        expect ann.get("{sample}/sweeps").json_at("items.0") == reply.body
      } else {
        expect reply.status() == 422 and reply.text_at("error") == "bad_file"
      }
    }
  })
}

test "a second sweep at a temperature is refused, however that's written" {
  scenarios.run(main.main, () => {
    ann = sign_up("ann")
    sample = add_sample(ann)
    id = upload(ann, sample, 0).text_at("id")
    for spelling in ["0", "0.0", "-0"] {
      refused = upload_file(ann, sample, spelling, polymer.file_at(5))
      expect refused.status() == 409 and refused.text_at("error") == "duplicate_temperature"
    }

    expect ann.get("{sample}/sweeps/{id}").body == polymer.file_at(0)
    expect upload(ann, add_sample(ann), 0).status() == 201
    expect ann.delete("{sample}/sweeps/{id}").status() == 204
    expect upload(ann, sample, 0).status() == 201
  })
}

test "a short sweep, a bad temperature and an unknown sample are refused" {
  scenarios.run(main.main, () => {
    ann = sign_up("ann")
    sample = add_sample(ann)
    short = upload_file(ann, sample, "25", "frequency,modulus\n1,1\n2,2\n3,3\n4,4\n")
    expect short.status() == 422 and short.text_at("error") == "too_few_points"
    for temperature in ["", "warm", "-273.15", "10000.001", "25.0001"] {
      expect upload_file(ann, sample, temperature, polymer.file_at(25)).status() == 400
    }

    expect upload(ann, "/samples/unknown", 25).status() == 404
    expect ann.get("{sample}/sweeps").int_at("items.size") == 0
  })
}

test "a file may have 1 MiB, and a sample 100 sweeps" {
  scenarios.run(main.main, () => {
    ann = sign_up("ann")
    sample = add_sample(ann)
    small = "frequency,modulus,remark\n1,1,\n2,2,\n3,3,\n4,4,\n5,5,"
    largest = small + "x".repeat((1 << 20) - small.size)
    expect upload_file(ann, sample, "0", largest + "x").status() == 413
    expect upload_file(ann, sample, "0", largest).status() == 201

    for temperature in 1..100 {
      expect upload_file(ann, sample, "{temperature}", small).status() == 201
    }

    refused = upload_file(ann, sample, "100", small)
    expect refused.status() == 409 and refused.contains("This sample has too many sweeps.")
    expect ann.get("{sample}/sweeps").int_at("items.size") == 100
  })
}

test "of three uploads at one temperature at once, one is kept" {
  scenarios.run(main.main, () => {
    ann = sign_up("ann")
    sample = add_sample(ann)
    statuses = simulate(only: [], () => tasks.map_index(3, _ => upload(ann, sample, 25).status()))
    expect statuses.sorted() == [201, 409, 409]
    expect ann.get("{sample}/sweeps").int_at("items.size") == 1
  })
}

const with_loss = "frequency,storage,loss\n1,1,1\n2,2,2\n3,3,3\n4,4,4\n5,5,5\n"

test "a sweep of the other kind is refused until its sample has none left" {
  scenarios.run(main.main, () => {
    ann = sign_up("ann")
    plain = polymer.file_at(25)
    for (first, other) in [(with_loss, plain[..]), (plain[..], with_loss)] {
      sample = add_sample(ann)
      ids = ["20", "30"][..].map(at => upload_file(ann, sample, at, first).text_at("id"))
      for id in ids {
        for (temperature, code) in [("40", "mixed_sweeps"), ("30", "duplicate_temperature")] {
          refused = upload_file(ann, sample, temperature, other)
          expect refused.status() == 409 and refused.text_at("error") == code
        }

        expect ann.delete("{sample}/sweeps/{id}").status() == 204
      }

      expect upload_file(ann, sample, "40", other).status() == 201
    }
  })
}

test "of two kinds that are uploaded at once, one is kept" {
  scenarios.run(main.main, () => {
    ann = sign_up("ann")
    sample = add_sample(ann)
    (a, b) = simulate(
      only: [],
      () => tasks.all(
        () => upload(ann, sample, 25),
        () => upload_file(ann, sample, "35", with_loss),
      ),
    )

    (kept, refused) = if a.status() == 201 { (a, b) } else { (b, a) }
    expect refused.status() == 409 and refused.text_at("error") == "mixed_sweeps"
    expect ann.get("{sample}/sweeps").json_at("items") == "[{kept.body}]"
  })
}

test "whatever fails, an acknowledged upload is kept and a retry doesn't save it twice" {
  scenarios.run(main.main, () => {
    ann = sign_up("ann")
    sample = add_sample(ann)
    first = simulate(() => upload(ann, sample, 25))

    was_saved = ann.get("{sample}/sweeps").int_at("items.size") == 1
    if first.end is :status(201) { expect was_saved }
    expect upload(ann, sample, 25).status() == if was_saved { 409 } else { 201 }

    listed = ann.get("{sample}/sweeps")
    expect listed.int_at("items.size") == 1
    expect ann.get("{sample}/sweeps/{listed.text_at("items.0.id")}").body == polymer.file_at(25)
  })
}
