// The example in README.md, step by step. Change the two together.
import test_tabs { css, open_tab }
import server/scenarios { checkpoint, wait }
import ./account { mailed_code, signed_in }
import ./main { play }
import ./screens { column, sign_in_by_form }

test "a first count gives the price and the balances that README.md shows"
    with scenarios, test_tabs {
  play(() => {
    (admin, since) = (signed_in("admin").open_tab("/"), checkpoint())
    admin.click("People")
    admin.click("Invite someone")
    admin.type("Their name", "Ann")
    admin.type("Their email", "ann@example.com")
    admin.click("Invite")

    ann = open_tab("/reset#{mailed_code("ann", since)}", browser: "private")
    ann.type("Password", "ann-likes-coffee")
    ann.click("Set password")
    ann.click("Sign in with it")
    sign_in_by_form(ann, "ann", "ann-likes-coffee")

    ann.click("Record a purchase")
    ann.type("What it is", "Beans")
    ann.type("Amount paid", "20")
    ann.type("Packs", "2")
    ann.click("Save purchase")
    expect ann.texts(css(".balance")) == ["+$20.00"]

    for _ in 0..3 { ann.click("I had a cup") }
    admin.click("Coffee")
    admin.click("I had a cup")

    admin.click("Count")
    admin.type("Beans", "1.5")
    expect admin.texts(css(".count-total")) == ["Closing stock $15.00"]
    expect admin.is_visible("That makes a cup $1.25.")
    admin.click("Save the count")
    expect admin.texts(css(".charges li")) == ["Ann 3 of 4 cups $3.75", "Admin 1 of 4 cups $1.25"]

    admin.click("People")
    expect column(admin, 4) == ["−$1.25", "+$16.25"]
    admin.click("Coffee")
    expect admin.is_visible("It's your turn")
    wait(5s)
    expect ann.texts(css(".balance")) == ["+$16.25"]
  })
}
