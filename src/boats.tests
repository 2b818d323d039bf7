import test_tabs { BrowserTab, css, open_tab }
import server/scenarios { anonymous }
import ./kit/accounts { join_by_form, joined }
import ./main { play }

test "a skipper joins and registers a boat, which waits to be admitted" with scenarios, test_tabs {
  play(() => {
    tab = open_tab("/boats")
    join_by_form(tab, "ann")
    tab.type("Boat's name", "Kittiwake")
    tab.type("Registration", "PD 340")
    tab.click("Register")
    expect tab.texts(css(".own-boat h3")) == ["Kittiwake PD 340"]
    expect tab.is_visible("Waiting to be admitted") and tab.value("Boat's name") == ""
    expect joined("bo").send(Server.boats.mine()).is_empty()
    expect anonymous().send(Server.boats.mine()) fails e and e.kind is :signed_out
  })
}

test "the form says which of a boat's details are too long, and takes each at its limit"
    with scenarios, test_tabs {
  play(() => {
    tab = joined("ann").open_tab("/boats")
    register_by_form(tab, "A".repeat(41), "1".repeat(17), "5".repeat(31))
    expect tab.texts(css(".field-error")) == [
      "Enter a name of up to 40 characters.",
      "Enter a registration of up to 16 characters.",
      "Enter a number of up to 30 characters.",
    ]
    expect tab.count(css(".own-boat")) == 0

    (name, mark, phone) = ("A".repeat(40), "1".repeat(16), "5".repeat(30))
    register_by_form(tab, name, mark, phone)
    expect tab.texts(css(".own-boat h3")) == ["{name} {mark}"]
    expect tab.value("Phone aboard {name}") == phone and tab.is_visible("Waiting to be admitted")
  })
}

fn register_by_form(tab: BrowserTab, name: Str, mark: Str, phone: Str) {
  tab.type("Boat's name", name)
  tab.type("Registration", mark)
  tab.type("Phone aboard (optional)", phone)
  tab.click("Register")
}

test "a boat isn't registered twice, however its mark is spelled" with scenarios {
  play(() => {
    ann = joined("ann")
    _ = ann.send(Server.boats.register("Kittiwake", "PD 340", ""))
    expect ann.send(Server.boats.register("Kitty", each("pd340", " PD-340"), "")) fails e
      and e.message == "You've already registered that boat."
  })
}

// Unicode lists each property as the first and last code of each range.
fn chars_with(property: Str) -> List<Char> {
  ranges = unicode.property_ranges(property) else panic("not a property")
  var chars = List<Char>()
  for range in ranges.chunks(2) {
    for code in range[0]..=range[1] { chars.push(Char(u32(code))) }
  }

  chars
}

test "no space, dash or invisible character makes a registration another boat's" {
  for property in ["White_Space", "Dash", "Default_Ignorable_Code_Point"] {
    for char in chars_with(property) {
      expect mark_key("{char}PD{char}340{char}") == mark_key("PD340")
    }
  }
}

expect mark_key("ＰＤ．３４０") == mark_key("p.d. 340")

test "a letter or a digit of any script does make it another boat's" (char: Char) {
  if unicode.is_letter(char) and not unicode.is_default_ignorable(char) or unicode.is_digit(char) {
    expect mark_key("PD{char}340") != mark_key("PD340")
  }
}

test "a skipper can have only five boats waiting" with scenarios {
  play(() => {
    ann = joined("ann")
    for number in 1..=5 { _ = ann.send(Server.boats.register("Tern", "T{number}", "")) }
    expect ann.send(Server.boats.register("Tern", "T6", "")) fails e
      and e.message.starts_with("You have 5 boats waiting.")
  })
}

test "a skipper changes a boat's number, and then withdraws the boat" with scenarios, test_tabs {
  play(() => {
    ann = joined("ann")
    id = ann.send(Server.boats.register("Tern", "T1", "555 0100"))
    tab = ann.open_tab("/boats")
    tab.type("Phone aboard Tern", "555 0199")
    tab.click("Save number")
    expect ann.send(Server.boats.mine())[0].phone == "555 0199"
    expect joined("bo").send(Server.boats.set_phone(id, Edit.of("555 0199", "1"))) fails e
      and e.kind is :not_found
    tab.click("Withdraw Tern")
    expect ann.send(Server.boats.mine()).is_empty()
  })
}
