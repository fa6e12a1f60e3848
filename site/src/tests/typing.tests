// Which typed numbers count, in 0 to 9 or in Devanagari digits, and how the others are refused.
import test_tabs { css, open_tab, wait }
import ./helpers/reading { effort }
import ./helpers/steps { enter }
import ../rules/setting { Setting }

with test_tabs

test "a number that's out of range, or isn't one, is refused with a reason" {
  tab = open_tab("/")
  for text in ["1800", "9", "", "heavy", "80.5", "-80"] {
    enter(tab, "Load", text)
    expect tab.texts(css(".dial [role=alert]"))
      == ["Enter a whole number from 10 to 600. It's still 180."]
    expect tab.value("Load") == "180" and effort(tab) == "349 N"
  }

  tab.type("Load slider", "90")
  expect tab.count(css(".dial [role=alert]")) == 0
  expect tab.value("Load") == "90" and effort(tab) == "175 N"
}

test "a refusal goes away by itself" {
  tab = open_tab("/")
  enter(tab, "Load", "9")
  wait(9s)
  expect tab.count(css(".dial [role=alert]")) == 1
  wait(2s)
  expect tab.count(css(".dial [role=alert]")) == 0
}

test "no field's refusal moves any control" {
  tab = open_tab("/")
  tab.resize(each(390, 1400), 4000)
  controls = css("button, select, input")
  places = tab.bounding_boxes(controls)
  for label in Setting.all.map(setting => Text(setting.label)) + ["Pulley A", "Pulley E"] {
    enter(tab, label, "9000")
    expect tab.count(css(".dial:focus-within [role=alert]")) == 1
    expect tab.bounding_boxes(controls) == places
  }
}

test "a load in Devanagari digits counts, and is then shown in 0 to 9" {
  tab = open_tab("/")
  enter(tab, "Load", each("१२०", "1२0"))
  expect (tab.value("Load"), effort(tab)) == ("120", "233 N")

  // It's respelled even if it's the number that was there already.
  enter(tab, "Load", "१२०")
  expect tab.value("Load") == "120" and tab.count(css(".dial [role=alert]")) == 0
}

test "Devanagari digits don't let in a number that would be refused" {
  tab = open_tab("/")
  for text in ["९", "६०१", "120.5", "१२०.५", "-१२०", "१२ ०", "१२०।"] {
    enter(tab, "Load", text)
    expect tab.texts(css(".dial [role=alert]"))
      == ["Enter a whole number from 10 to 600. It's still 180."]
    expect (tab.value("Load"), effort(tab)) == ("180", "349 N")
  }
}

const devanagari: List<Text> = ["०", "१", "२", "३", "४", "५", "६", "७", "८", "९"]

// Each bit of `mix` turns one digit into Devanagari.
fn spell(number: Int, mix: Int) -> Text {
  var text = ""
  for place, digit in "{number}".bytes {
    text.add(if (mix >> place) % 2 == 1 { devanagari[digit - '0'] } else { "{Char(digit)}" })
  }

  text
}

test "every field takes every digit, in any mix of the two scripts" {
  fields = Setting.all.map(it => (Text(it.label), it.high)) + [("Pulley A", 100), ("Pulley E", 100)]
  (label, high) = each(fields)
  tab = open_tab("/")
  for step in 0..10 {
    number = high - step

    // The first is all in Devanagari, and the last digit always is.
    last = 1 << ("{number}".size - 1)
    enter(tab, label, spell(number, (7 - step % 8) | last))
    expect (tab.value(label), tab.value("{label} slider")) == ("{number}", "{number}")
  }
}
