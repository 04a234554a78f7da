// What the chart on Results draws. trial.tests has the ways to choose a price on it.
import test_tabs { css }
import server/scenarios
import ../share/prices { Opinion, prices_of }
import ./main { play }
import ./testing/scenes { answered, opened_in }
import ./testing/steps { giving, seated }
import ./testing/tabs { open_results }

with scenarios, test_tabs

test "the chart draws each opinion's count at each price, and shades the fairest" {
  play(() => {
    (scene, _) = answered()
    tab = open_results(scene.producer, scene)
    expect tab.texts(css(".tick")) == ["$0", "$5", "$10", "$15"]
    curves =
      Opinion.all.map(it => tab.attribute(css(".opinion-{it.name} polyline"), "points") else "")
    expect curves == [
      "0,4 1,3 100,3 101,2 200,2 201,1 400,1 401,0 1500,0",
      "0,4 100,4 101,3 200,3 201,2 400,2 401,1 600,1 601,0 1500,0",
      "0,0 199,0 200,1 499,1 500,2 599,2 600,3 899,3 900,4 1500,4",
      "0,0 200,0 201,1 799,1 800,2 999,2 1000,3 1199,3 1200,4 1500,4",
    ]
    expect tab.attribute(css(".plot svg"), "viewBox") == "0 0 1500 4"
    expect (tab.attribute(css(".marker"), "style") else "").contains("left: 39.93")
    band = tab.attribute(css(".band"), "style") else ""
    expect band.contains("left: 26.73%") and band.contains("right: 46.73%")
  })
}

test "on a phone, the prices along the chart don't run into each other" {
  set_time_limit(2m)
  play(() => {
    scene = opened_in(:cad)

    // These give the widest labels that there are, on an axis with each number of them.
    prices = prices_of(0.10, 0.20, 0.30, each(2.99, 14_999, 19_999, 59_999, 99_999.99))
    _ = seated(scene, "ann").send(giving(scene, scene.caves, prices))
    tab = open_results(scene.producer, scene)
    tab.resize(360, 800)
    labels = tab.bounding_boxes(css(".tick"))
    expect labels.size >= 3
    for i in 1..labels.size { expect not labels[i].overlaps(labels[i - 1]) }
  })
}
