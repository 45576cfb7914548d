// Where messages go while a slot's dialog is open.
import test_tabs { BoundingBox, BrowserTab, css }
import server/scenarios { wait }
import ./helpers/desk { at_2240, staffed_desk }
import ./helpers/page { are_in_view }
import ./helpers/slot_calls { confirms, lines_up, lines_up_take_down }
import ./helpers/times { at }
import ./main { play }

with scenarios, test_tabs

fn overlap(a: BoundingBox, b: BoundingBox) -> Bool {
  a.x < b.x + b.width and b.x < a.x + a.width and a.y < b.y + b.height and b.y < a.y + a.height
}

fn boxes(tab: BrowserTab, selector: Str) -> List<BoundingBox> {
  if tab.is_visible(css(selector)) { tab.bounding_boxes(css(selector)) } else { [] }
}

// Only a popover can be drawn over an open dialog.
fn is_covered(tab: BrowserTab, selector: Str) -> Bool {
  above = boxes(tab, "[popover]:has(*)")
  boxes(tab, selector).any(box => above.any(other => overlap(box, other)))
}

const bo_confirmed = "bo has confirmed the wording since you looked, so nothing was saved."

test "a refused take-down says so in its dialog, clear of the buttons" {
  set_time_limit(2m)
  play(() => {
    desk = at_2240(staffed_desk())
    desk.bo.send(lines_up(desk.slot(), "Highlights", "02:30", "12:00"))
    tab = desk.ann.open_tab("/")
    (width, height) = each((1366, 700), (390, 800))
    tab.resize(width, height)
    tab.click("Replace Sport")
    desk.bo.send(confirms(desk.slot(), "04:00"))
    wait(2s)
    tab.click("Take it down instead")
    expect not is_covered(tab, "dialog :is(footer button, .form-error)")
    expect tab.texts(css("dialog .form-error")) == [bo_confirmed]
    expect are_in_view(tab, "dialog :is(footer button, .form-error)", 4, height)

    // The refusal isn't carried into the next dialog.
    if each(false, true) { tab.press("escape") } else { tab.click("Cancel") }
    tab.click("Confirm Sport")
    expect not tab.is_visible(bo_confirmed)
  })
}

test "one slot's toast doesn't cover the buttons of the next one's dialog" {
  set_time_limit(2m)
  play(() => {
    desk = staffed_desk()
    _ = desk.promote("Radio", "Late show", at("01:00"))
    tab = at_2240(desk).ann.open_tab("/")
    tab.resize(390, 800)
    tab.click("Confirm Radio")
    tab.click("Confirm it will last")
    expect tab.is_visible("Radio is confirmed.")
    tab.click("Line up Sport")
    expect are_in_view(tab, "dialog footer button", 2, 800)
    expect not is_covered(tab, "dialog footer button")
  })
}

// The kinds of message that the page has, none of which needs to be about the open dialog.
type Message = toasts | late_refusal | waiting | out_of_date

const longest_name = "WWWWWWWWWWWWWWWWWWWWWWWWWWWWWWWWWWWWWWWW"

test "whatever the message, the dialog and the window, nothing is drawn over a button" {
  set_time_limit(3m)
  play(() => {
    desk = staffed_desk()
    _ = desk.promote(longest_name, "Late show", at("01:00"))
    sport = at_2240(desk).slot()
    desk.bo.send(lines_up_take_down(sport, "05:00"))
    tab = desk.ann.open_tab("/")
    message = each(Message.toasts, :late_refusal, :waiting, :out_of_date)
    for _ in 0..(if message is :toasts { 3 } else { 1 }) {
      tab.click("Confirm {longest_name}")
      tab.click("Confirm it will last")
      wait(1s)
    }

    if message is :late_refusal | :waiting {
      tab.set_network(:lost_request(if message is :waiting { 9 } else { 1 }))
      tab.click("Undo {longest_name}")
    }

    button =
      each("Replace Sport", "Confirm Sport", "Line up Sport", "Cancel Sport at 05:00 tomorrow")
    tab.click(button)
    if message is :late_refusal { desk.bo.send(confirms(desk.slot(longest_name), "04:00")) }
    if message is :out_of_date { tab.set_network(:offline) }
    if message is not :toasts { wait(10s) }

    tab.resize(1366, 700)
    expect tab.screen().contains(match message {
      :toasts => "is confirmed."
      :late_refusal => bo_confirmed
      :waiting => "Waiting for the server"
      :out_of_date => "couldn't be brought up to date"
    })

    for (width, height) in [(1366, 700), (1312, 350), (900, 600), (390, 800), (320, 480)] {
      tab.resize(width, height)
      expect are_in_view(tab, "dialog footer button:last-child", 1, height)
      expect not is_covered(tab, "dialog form button")
    }

    // This time the message is there first.
    tab.press("escape")
    tab.resize(390, 800)
    tab.press_in(button, "enter")
    expect not is_covered(tab, "dialog form button") and tab.is_visible(css("dialog form"))
  })
}
