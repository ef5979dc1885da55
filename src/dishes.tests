import test_tabs { css }
import server/scenarios
import ./account { joined }
import ./main { play }
import ./people { invited }

with scenarios

test "a cook adds a dish, but not twice, and not without a name" with test_tabs {
  play(() => {
    tab = invited("Kari", :cook).0.open_tab("/dishes")
    for name in [" Fårikål ", "FÅRIKÅL"] {
      tab.type("New dish", name)
      tab.click("Add dish")
    }

    expect tab.is_visible("There's already a dish with that name.")
    tab.type("New dish", " ")
    tab.click("Add dish")
    expect tab.is_visible("Enter a dish's name of up to 60 characters.")
    expect tab.texts(css(".row-link")) == ["Fårikål"]
  })
}

test "the crew can't add a dish" with test_tabs {
  play(() => {
    ola = joined("Ola")
    expect not ola.open_tab("/dishes").is_visible("Add dish")
    expect ola.send(Server.dishes.add("Pizza")) fails e and e.kind is :forbidden
  })
}
