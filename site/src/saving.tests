import test_tabs { open_tab }
import ./playing { ring, write_in }

with test_tabs

test "names that met full storage are saved once there's room, though another tab saved first" {
  tab = open_tab("/")
  tab.set_storage_full(true)
  write_in(tab, "seat-5-1", "f")
  tab.set_storage_full(false)
  other = open_tab("/?puzzle=sunday-1")
  write_in(other, "seat-6-1", "l")
  write_in(tab, "seat-5-2", "n")
  tab.reload()
  other.reload()
  expect ring(tab, 5) == "MFN.." and ring(other, 6) == "ML...."
}
