import ./helpers { arriving, seated }

fn solved_attempt(level: Level, entries: [Entry], crossings: [Entry] = []) -> Attempt {
  var sheet = Sheet()
  for crossing in crossings { sheet.cross_out(crossing) }
  for entry in entries { sheet.write(entry) }
  Attempt { id: PuzzleId { level, number: 11 }, sheet, was_solved: true }
}

// No two of its parts are alike, so that each can be found in its text.
fn sample() -> Progress {
  Progress.of(
    [
      solved_attempt(:rehearsal, [seated(3, 1, :baker)]),
      solved_attempt(:sunday, [
        seated(4, 1, :baker), seated(4, 2, :nurse), seated(5, 1, :painter), arriving(5, :nurse),
      ]),
      solved_attempt(:festa, [arriving(8, :gardener)], crossings: [
        arriving(8, :tailor), seated(7, 1, :tailor), seated(7, 1, :baker),
      ]),
    ],
    [PuzzleId { level: :market, number: 22 }, PuzzleId { level: :festa, number: 33 }],
  )
}

const word_bytes = ascii_set_where(byte => byte is 'a'..='z' | '0'..='9' | '_')

// What's read from the sample, for each way to alter one word of this part and still have JSON.
fn kept_with_altered<T: Json>(part: T) -> List<Progress> {
  (save, text) = (json.encode(sample()), json.encode(part))
  var outcomes = List<Progress>()
  for from in 1..text.size {
    if not word_bytes.has(text[from]) or word_bytes.has(text[from - 1]) { continue }
    to = text.bytes.skip(from, word_bytes)
    for word in ["poet", "baker", "0", "1", "-1", "1.5", "10000", "null", "[]"] {
      altered = save.replace(text, text[..from] + word + text[to..])
      _ = json.parse(altered) catch _ { continue }
      salvage = Salvage.of(altered)
      outcomes.push(salvage.progress)

      // Damage is reported just when something was lost, and saving again mends it.
      saved_again = json.encode(salvage.progress)
      expect salvage.is_damaged == (saved_again != altered)
      expect Salvage.of(saved_again) == Salvage { progress: salvage.progress, is_damaged: false }
    }
  }

  expect outcomes.any(progress => progress != sample())
  outcomes
}

test "an altered name costs no star, and no other name but one that it collides with" {
  attempt = sample().attempts[1]
  for entry in attempt.sheet.entries {
    for progress in kept_with_altered(entry) {
      kept = progress.sheet(attempt.id).entries
      expect progress.was_solved(attempt.id)
      expect attempt.sheet.entries.count(other => other != entry and not kept.has(other)) <= 1
    }
  }
}

test "an altered crossing costs no star, name or other crossing" {
  attempt = sample().attempts[2]
  for crossing in attempt.sheet.crossings {
    for progress in kept_with_altered(crossing) {
      kept = progress.sheet(attempt.id)
      expect progress.was_solved(attempt.id) and kept.entries == attempt.sheet.entries
      expect attempt.sheet.crossings.all(other => other == crossing or kept.crossings.has(other))
    }
  }
}

test "crossings that are stray, written over or not a list are damage, and cost nothing else" {
  attempt = sample().attempts[2]
  sound = seated(7, 1, :baker)
  cases: List<(Text, List<Entry>)> = [
    (json.encode([seated(9, 1, :baker), sound, seated(7, 1, :mayor)].list()), [sound]),
    (json.encode([arriving(8, :gardener), sound].list()), [sound]),
    (json.encode([sound, sound].list()), [sound]),
    ("7", []),
    ("null", []),
  ]
  for (altered, kept) in cases {
    salvage =
      Salvage.of(json.encode(sample()).replace(json.encode(attempt.sheet.crossings), altered))
    expect salvage.is_damaged and salvage.progress.was_solved(attempt.id)
    expect salvage.progress.sheet(attempt.id).entries == attempt.sheet.entries
    expect salvage.progress.sheet(attempt.id).crossings == kept
  }
}

test "an altered puzzle costs no other puzzle or bookmark" {
  for attempt in sample().attempts {
    for progress in kept_with_altered(attempt) {
      expect sample().attempts.all(other => other == attempt or progress.attempts.has(other))
      expect progress.bookmarks == sample().bookmarks
    }
  }
}

test "an altered bookmark costs no puzzle or other bookmark" {
  for id in sample().bookmarks {
    for progress in kept_with_altered(id) {
      expect sample().bookmarks.all(other => other == id or progress.bookmarks.has(other))
      expect progress.attempts == sample().attempts
    }
  }
}

test "a save that's whole is read back just as it was" (progress: Progress) {
  expect read_save(json.encode(progress)) == progress

  // Any other layout is read an item at a time.
  expect read_save(" {json.encode(progress)}\n") == progress
}

test "a save in the first version's words opens whole, however it's laid out" {
  sheet = `{"entries":[{"place":{"seat":[6,1]},"dancer":"librarian"}]}`
  id = `{"level":"sunday","number":12}`
  attempt = `{"id":` + id + `,"sheet":` + sheet + `,"was_solved":true}`
  salvage = Salvage.of(`{"bookmarks": [` + id + `], "attempts": [` + attempt + `]}`)
  latest = salvage.progress.latest()
  expect latest.text() == "sunday-12" and salvage.progress.was_solved(latest)
  expect salvage.progress.sheet(latest).entries == [seated(6, 1, :librarian)]
  expect not salvage.is_damaged
}

// Each way for an id to lose its level or its number, and still be JSON.
fn unreadable(id: PuzzleId) -> List<Text> {
  (level, number) = (json.encode(id.level), json.encode(id.number))
  var members: List<Text> = [""]
  for (sound, name, value) in [
    ("\"number\":{number}", "level", level),
    ("\"level\":{level}", "number", number),
  ] {
    members.extend([sound, "{sound},\"{name[1..]}\":{value}"])
    for garbled in ["null", "0", "-1", "1.5", "10000", "true", "[]", `""`, `"poet"`] {
      members.push("{sound},\"{name}\":{garbled}")
    }
  }

  members.map(text => "\{{text}\}") + ["null", "[]", number]
}

fn salvage_of(attempts: [Text], bookmarks: [Text]) -> Salvage {
  Salvage.of(`{"attempts":[` + attempts.join(",") + `],"bookmarks":[` + bookmarks.join(",") + "]}")
}

test "a puzzle or a bookmark whose id can't be read leaves the save as it would be without it" (
  others: Progress,
  lost: Attempt,
  position: u8,
) {
  set_time_limit(2m)
  sound = Salvage.of(json.encode(others)).progress
  attempts = sound.attempts.map(attempt => json.encode(attempt))
  bookmarks = sound.bookmarks.map(id => json.encode(id))
  expect salvage_of(attempts, bookmarks) == Salvage { progress: sound, is_damaged: false }

  expected = Salvage { progress: sound, is_damaged: true }
  for id in unreadable(lost.id) {
    var more_attempts = copy attempts, more_bookmarks = copy bookmarks
    attempt = json.encode(lost).replace(json.encode(lost.id), id)
    more_attempts.insert(Int(position) % (attempts.size + 1), attempt)
    more_bookmarks.insert(Int(position) % (bookmarks.size + 1), id)
    expect salvage_of(more_attempts, bookmarks) == expected
    expect salvage_of(attempts, more_bookmarks) == expected
  }
}
