test "outer spaces and letter case don't matter" {
  written = each("Allosaurus", " allosaurus ", "ALLOSAURUS", "\u{a0}aLLoSaurus\t")
  expect genus_text(read_genus(written)) == "Allosaurus"
}

test "a blank, or a word that says so, is undetermined" {
  expect read_genus(each("", "  ", "unknown", " UNDETERMINED", "Indet", "iNDET. ")) is none
  expect read_genus(each("indeterminate", "UNIDENTIFIED", " none", "NA", "na")) is none
}

test "a name has 2 to 40 letters" {
  expect genus_text(read_genus("yi")) == "Yi"
  expect genus_text(read_genus("a".repeat(40))) == "A{"a".repeat(39)}"
  expect read_genus(each("X", "a".repeat(41))) fails BadName { .. }
}

test "anything but the letters from A to Z is refused" {
  written = each(
    "Allosaurus fragilis",
    "Allosaurus/Torvosaurus",
    "Allosaurus?",
    "Unknown.",
    "T.",
    "T2",
    "Éoraptor",
    "Piñon",
    "\u{212a}ryptops",
    "=Yi",
  )

  expect read_genus(written) fails BadName { .. }
}

test "whatever is taken reads back the same as it's shown" (written: Text) {
  genus = read_genus(written) catch _ { return }
  expect read_genus(genus_text(genus)) == genus
}

expect unused_genus([]) == "Nova" and unused_genus(["Nova", "Novb", "Yi"]) == "Novc"
