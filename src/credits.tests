import test_tabs { css }
import server/scenarios
import ./account { joined }
import ./main { play }

with scenarios

test "every credit starts in the common pot" with test_tabs {
  play(() => {
    tab = joined("ann").open_tab("/")
    expect tab.texts(css(".stats dd")) == ["100,000", "0", "0", "100,000"]
    expect tab.texts(css(".holders td")) == ["Pat", "0", "0", "ann", "0", "0"]
  })
}
