import ./helpers { arriving, seated }

fn written(entries: [Entry]) -> Sheet {
  var sheet = Sheet()
  for entry in entries { sheet.write(entry) }
  sheet
}

test "a name replaces the one in its place" {
  expect written([seated(4, 1, :baker), seated(4, 1, :nurse)]).entries == [seated(4, 1, :nurse)]
}

test "a name moves within its row, and stays in the others" {
  sheet = written([
    seated(4, 1, :baker), seated(5, 1, :baker), arriving(5, :baker), seated(4, 2, :baker),
    arriving(4, :baker),
  ])
  expect sheet.entries == [seated(5, 1, :baker), seated(4, 2, :baker), arriving(4, :baker)]
}

test "a sheet is read back as it was saved, unless it has someone twice in a ring" {
  sheet = written([seated(4, 1, :baker), seated(4, 2, :nurse), arriving(5, :painter)])
  saved = json.encode(sheet)
  expect json.try_decode<Sheet>(saved) == sheet
  expect json.try_decode<Sheet>(saved.replace("nurse", "baker")) is none
}
