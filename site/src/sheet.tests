import ./helpers { arriving, seated }

fn written(entries: [Entry]) -> Sheet {
  var sheet = Sheet()
  for entry in entries { sheet.write(entry) }
  sheet
}

test "a name replaces the one in its place" {
  expect written([seated(4, 1, :baker), seated(4, 1, :nurse)]).entries == [seated(4, 1, :nurse)]
}

test "a name moves within its row, and stays in the others" {
  sheet = written([
    seated(4, 1, :baker), seated(5, 1, :baker), arriving(5, :baker), seated(4, 2, :baker),
    arriving(4, :baker),
  ])
  expect sheet.entries == [seated(5, 1, :baker), seated(4, 2, :baker), arriving(4, :baker)]
}

test "a sheet is read back as it was saved, unless it has someone twice in a ring" {
  sheet = written([seated(4, 1, :baker), seated(4, 2, :nurse), arriving(5, :painter)])
  saved = json.encode(sheet)
  expect json.try_decode<Sheet>(saved) == sheet
  expect json.try_decode<Sheet>(saved.replace("nurse", "baker")) is none
}

test "writing a name lifts just its own crossing, and crossing it out rubs it out" {
  (baker, nurse, elsewhere) = (seated(4, 1, :baker), seated(4, 1, :nurse), seated(4, 2, :baker))
  var sheet = Sheet()
  for entry in [baker, nurse, elsewhere, baker] { sheet.cross_out(entry) }
  expect sheet.crossings == [baker, nurse, elsewhere]
  sheet.write(baker)
  expect sheet == Sheet { entries: [baker], crossings: [nurse, elsewhere] }
  sheet.cross_out(baker)
  expect sheet == Sheet { entries: [], crossings: [nurse, elsewhere, baker] }
}

test "rubbing out takes a place's name first, and then all its crossings" {
  crossings: List<Entry> = [seated(4, 1, :nurse), arriving(4, :nurse), seated(4, 1, :painter)]
  var sheet = Sheet { entries: [seated(4, 1, :baker)], crossings }
  sheet.rub_out(:seat(4, 1))
  expect sheet == Sheet { entries: [], crossings } and not sheet.is_blank_at(:seat(4, 1))
  sheet.rub_out(:seat(4, 1))
  expect sheet.crossings == [arriving(4, :nurse)] and sheet.is_blank_at(:seat(4, 1))
}
