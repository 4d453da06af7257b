// What a keeper is told about the count that a purchase is moved behind.
import test_tabs { css, role }
import server/scenarios { wait }
import ./counts { count }
import ./cups { drink }
import ./main { play }
import ./moves { ask_to_move, confirm_move }
import ./pack_corrections { charges_in }
import ./packs { count_packs, rows_of }
import ./people { keeper, member }
import ./purchases { buy, buy_packs }
import ./races { balance_of }

with scenarios, test_tabs

const count_stays =
  "The count stays as it was entered, and needs correcting if it left this purchase out."

const offer = "Correct period 1's count"

test "a keeper is warned that a new item's packs will be charged, and is led to correct the count" {
  play(() => {
    (kim, ann, bo) = (keeper("kim"), member("ann"), member("bo"))
    drink(ann, 10)
    count(kim, 0)
    buy_packs(bo, 2, "Tea", 60)
    tab = kim.open_tab(each("/count", "/supplies"))
    ask_to_move(tab, "Tea")
    expect tab.has_text(
      css("dialog"),
      "{count_stays} It has no row for “Tea”, so both packs will be charged as used unless it's corrected.",
    )
    confirm_move(tab)
    expect balance_of(ann) == -60

    wait(1m)
    tab.click(role(:link, offer))
    expect tab.address() == "/prices/1" and not tab.is_visible(offer)
    tab.click("Correct the count")
    tab.type("Tea", "2")
    tab.click("Save correction")
    expect balance_of(ann) == 0 and balance_of(bo) == 60
    tab.click("Count")
    expect rows_of(tab) == ["Tea At most 2"] and not tab.is_visible(offer)
  })
}

test "every move says that the count stays, and offers to correct it" {
  play(() => {
    (kim, ann, bo) = (keeper("kim"), member("ann"), member("bo"))
    buy_packs(ann, 2, "Beans", 20)
    drink(ann, 10)
    count_packs(kim, [("beans", 1.5)])
    buy_packs(bo, 3, "beans", 36)
    buy(bo, 4, "Milk")
    tab = kim.open_tab(each("/count", "/supplies"))
    for description in ["beans", "Milk"] {
      expect not tab.is_visible(offer)
      ask_to_move(tab, description)
      expect tab.has_text(css("dialog"), count_stays) and not tab.has_text(css("dialog"), "as used")
      confirm_move(tab)
      expect tab.is_visible(offer)
      tab.click("Dismiss the offer")
    }

    expect charges_in(1, ann) == [42]
  })
}
