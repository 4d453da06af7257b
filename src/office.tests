// A small office with some history, which the page tests compare with figures worked out by hand.
import server/scenarios { TestClient, wait }
import ./counts { count }
import ./cups { drink }
import ./people { keeper, member }
import ./purchases { buy }

// Kim is the keeper.
pub data Office { kim: TestClient, ann: TestClient, bo: TestClient }

// | Counted | Opening | Bought | Closing | Cost      | Cups        | Charges           |
// | March 2 | 0       | Ann 30 | 24      | 6         | Ann 3, Bo 5 | Ann 2.25, Bo 3.75 |
// | March 3 | 24      |        | 23      | 1         |             |                   |
// | March 4 | 23      | Bo 4   | 18      | 9 + 1     | Bo 6, Kim 1 | Bo 8.57, Kim 1.43 |
//
// That leaves Ann with 27.75, Bo with -8.32 and Kim with -1.43, which add up to the 18 in stock.
pub fn after_three_counts() -> Office {
  (kim, ann, bo) = (keeper("kim"), member("ann"), member("bo"))
  buy(ann, 30)
  drink(ann, 3)
  drink(bo, 5)
  wait(24h)
  count(kim, 24)

  wait(24h)
  count(kim, 23)

  buy(bo, 4, "Milk")
  drink(bo, 6)
  drink(kim)
  wait(24h)
  count(kim, 18)
  Office { kim, ann, bo }
}
