// A slot's dialogs keep their buttons in view, however small the window or long the line-up.
import test_tabs { css }
import server/scenarios { wait }
import ./helpers/desk { Desk, at_2240, staffed_desk }
import ./helpers/lined_up { highlights }
import ./helpers/page { are_in_view, is_within, type_expiry }
import ./helpers/slot_calls { cancels, lines_up }
import ./main { play }

with scenarios, test_tabs

fn with_waiting(count: Int) -> Desk {
  desk = at_2240(staffed_desk())
  for i in 0..count {
    desk.ann.send(lines_up(desk.slot(), highlights, "03:0{i}", "12:00"))
  }

  desk
}

test "a dialog's buttons are in view, and each field and the forecast scroll clear of them" {
  set_time_limit(2m)
  play(() => {
    tab = with_waiting(each(0, 9)).ann.open_tab("/")
    (width, height) = each((1366, 700), (390, 800))
    tab.resize(width, height)
    for (choice, buttons, first) in [
      ("Line up", 2, "Start day"),
      ("Replace", 3, "New wording"),
      ("Confirm", 2, "At midnight"),
    ] {
      tab.click("{choice} Sport")
      expect tab.is_focused(first) and are_in_view(tab, ":focus", 1, height)
      expect are_in_view(tab, "dialog footer button", buttons, height)
      expect not tab.overflows_horizontally(css(".dialog-body"))

      type_expiry(tab, "13:00")
      parts = css("dialog :is(input, textarea, .expiry button, .alert)")
      expect tab.count(css("dialog .alert")) == 1
      for i in 0..tab.bounding_boxes(parts).size {
        top = tab.bounding_box(css("dialog")).y
        tab.scroll_by(css(".dialog-body"), 0.0, tab.bounding_boxes(parts)[i].y - top - 20.0)
        expect is_within(
          tab.bounding_boxes(parts)[i],
          top,
          tab.bounding_box(css("dialog footer")).y,
        )
        expect are_in_view(tab, "dialog footer button", buttons, height)
      }

      tab.click("Cancel")
    }
  })
}

test "Cancel keeps its question, its forecast and any refusal in view with its buttons" {
  set_time_limit(2m)
  play(() => {
    desk = with_waiting(9)
    tab = desk.ann.open_tab("/")
    (width, height) = each((1366, 700), (390, 800))
    tab.resize(width, height)
    tab.click("Cancel Sport at 03:00 tomorrow")
    expect are_in_view(
      tab,
      "dialog :is(footer button, .dialog-question > strong, .alert)",
      4,
      height,
    )
    desk.bo.send(cancels(desk.slot(), "03:00"))
    wait(2s)
    tab.click("Cancel the change")
    expect are_in_view(tab, "dialog :is(footer button, .form-error)", 3, height)
    tab.click("Carry on from this")
    expect are_in_view(tab, "dialog footer button", 1, height)
    tab.click("Close")
  })
}
