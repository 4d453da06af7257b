// What someone is asked before a purchase is removed, and what happens if it's counted meanwhile.
import test_tabs { BrowserTab, css }
import server/scenarios { wait }
import ./counts { count }
import ./cups { drink }
import ./main { play }
import ./pack_corrections { charges_in }
import ./people { keeper, member }
import ./purchases { buy }

with scenarios, test_tabs

// Returns the question.
fn ask_to_remove(tab: BrowserTab) -> Text {
  tab.click("Remove Beans")
  copy tab.texts(css("dialog"))[0]
}

test "a count stops a removal that's being asked about, and the next question tells of the charges" {
  play(() => {
    (kim, lee, ann, bo) = (keeper("kim"), keeper("lee"), member("ann"), member("bo"))
    buy(ann, 9)
    drink(ann, 3)
    drink(bo)
    tab = kim.open_tab("/supplies")
    expect not ask_to_remove(tab).contains("charges")
    count(lee, 0)
    wait(each(0s, 5s))  // The page may have heard of it, or not.
    tab.click("Remove")
    expect charges_in(1, kim) == [6.75, 2.25]
    expect tab.has_text(
      css("body"),
      "That purchase has just been counted in period 1, so it wasn't removed.",
    )

    expect ask_to_remove(tab).contains(
      "ann will no longer be credited with $9.00. It was counted in period 1, whose charges will be worked out afresh. Only its buyer could record it again."
    )
    tab.click("Remove")
    expect charges_in(1, kim) == [0, 0]
  })
}
