import test_tabs { css }
import ./page_helpers { finished, listed, open_game, open_row, press, status, tally, won }

with test_tabs

// Players' browsers hold texts like these, so they must always open. The page stored them when
// First Bend and a copy of it had each been won with Knob 3, and the sound turned off.
const stored_long_ago: List<(Text, Text)> = [
  ("logbook", `{"fewest_ties":{"First Bend":1}}`),
  ("mine/cave/6a3bb0b6-8104-4b93-a81b-70cc762ab8d1", cave_text),
  (
    "mine/plan/6a3bb0b6-8104-4b93-a81b-70cc762ab8d1",
    `{"route":` + route_text + `,"knobs":[{"x":1420,"y":260}]}`,
  ),
  (
    "mine/record/6a3bb0b6-8104-4b93-a81b-70cc762ab8d1",
    `{"plan":{"route":`
      + route_text
      + `,"ties":[2]},"seal":"a49890cc8f103ee3af3c9ec6f5e7c50745bd3ec89ff9da445ed0efabf505bff9"}`,
  ),
  ("plan/First Bend", `{"route":` + route_text + `,"ties":[2]}`),
  ("sound", `false`),
]

const cave_text = `{"added":"2027-03-01T09:00:00.800252Z","name":"First Bend",`
  + `"layout":{"base":{"passages":[[[32,122,20],[62,118,14],[96,76,17],[142,34,19],[190,74,17],`
  + `[222,116,13],[252,118,26]],[[100,70,12],[74,56,10],[52,58,6],[34,44,4]]],"slots":[[[70,116],`
  + `[142,48],[214,114],[176,132],[138,126],[104,134]]],"pillars":[],"knobs":[]},"paints":[],`
  + `"entrance":{"x":320,"y":1220},"chamber":{"x":2520,"y":1180},"knobs":[{"x":600,"y":1320},`
  + `{"x":1040,"y":460},{"x":1420,"y":260},{"x":2000,"y":640},{"x":2200,"y":1280}],"ties":2}}`

const route_text = `[{"x":320,"y":1220},{"x":343,"y":1214},{"x":366,"y":1208},{"x":389,"y":1202},`
  + `{"x":412,"y":1196},{"x":435,"y":1190},{"x":458,"y":1184},{"x":481,"y":1178},`
  + `{"x":504,"y":1172},{"x":527,"y":1166},{"x":550,"y":1160},{"x":573,"y":1153},`
  + `{"x":596,"y":1147},{"x":619,"y":1140},{"x":635,"y":1122},{"x":651,"y":1104},`
  + `{"x":667,"y":1086},{"x":683,"y":1068},{"x":699,"y":1050},{"x":715,"y":1032},`
  + `{"x":731,"y":1014},{"x":747,"y":996},{"x":763,"y":978},{"x":779,"y":960},{"x":795,"y":942},`
  + `{"x":811,"y":924},{"x":827,"y":906},{"x":843,"y":888},{"x":859,"y":870},{"x":875,"y":852},`
  + `{"x":891,"y":834},{"x":907,"y":816},{"x":923,"y":799},{"x":940,"y":782},{"x":956,"y":764},`
  + `{"x":975,"y":750},{"x":994,"y":736},{"x":1013,"y":722},{"x":1032,"y":708},`
  + `{"x":1051,"y":694},{"x":1070,"y":680},{"x":1089,"y":666},{"x":1108,"y":652},`
  + `{"x":1127,"y":638},{"x":1146,"y":624},{"x":1165,"y":610},{"x":1184,"y":596},`
  + `{"x":1203,"y":582},{"x":1222,"y":568},{"x":1241,"y":554},{"x":1260,"y":540},`
  + `{"x":1279,"y":526},{"x":1298,"y":512},{"x":1317,"y":498},{"x":1336,"y":484},`
  + `{"x":1355,"y":469},{"x":1374,"y":455},{"x":1393,"y":440},{"x":1412,"y":426},`
  + `{"x":1432,"y":440},{"x":1452,"y":454},{"x":1472,"y":468},{"x":1492,"y":482},`
  + `{"x":1512,"y":496},{"x":1532,"y":510},{"x":1552,"y":523},{"x":1572,"y":537},`
  + `{"x":1592,"y":550},{"x":1612,"y":564},{"x":1632,"y":578},{"x":1652,"y":591},`
  + `{"x":1672,"y":605},{"x":1692,"y":618},{"x":1712,"y":632},{"x":1732,"y":646},`
  + `{"x":1752,"y":659},{"x":1772,"y":673},{"x":1792,"y":686},{"x":1812,"y":700},`
  + `{"x":1832,"y":714},{"x":1852,"y":727},{"x":1872,"y":741},{"x":1892,"y":754},`
  + `{"x":1908,"y":772},{"x":1924,"y":790},{"x":1939,"y":808},{"x":1955,"y":826},`
  + `{"x":1970,"y":844},{"x":1985,"y":862},{"x":2000,"y":880},{"x":2016,"y":898},`
  + `{"x":2031,"y":916},{"x":2046,"y":934},{"x":2061,"y":952},{"x":2076,"y":970},`
  + `{"x":2092,"y":988},{"x":2107,"y":1006},{"x":2122,"y":1024},{"x":2137,"y":1042},`
  + `{"x":2153,"y":1060},{"x":2168,"y":1078},{"x":2183,"y":1096},{"x":2198,"y":1114},`
  + `{"x":2214,"y":1132},{"x":2238,"y":1136},{"x":2262,"y":1140},{"x":2286,"y":1144},`
  + `{"x":2310,"y":1148},{"x":2334,"y":1152},{"x":2358,"y":1156},{"x":2382,"y":1160},`
  + `{"x":2406,"y":1163},{"x":2430,"y":1167},{"x":2453,"y":1170},{"x":2475,"y":1174},`
  + `{"x":2498,"y":1177},{"x":2520,"y":1180}]`

test "all that an earlier release stored still opens" {
  set_time_limit(120s)
  tab = open_game()
  for (key, text) in stored_long_ago { tab.store(:local, key, text, is_heard: false) }
  expect tab.stored_keys(:local).size == 6 and tab.stored_keys(:session).is_empty()
  tab.reload()
  expect tab.texts(css("h2")) == ["The Meander"]
  expect tab.attribute("Sound", "aria-pressed") == "false"
  expect listed(tab) == [won]
  press(tab, ["First Bend, done at par"])
  expect status(tab) == finished and tally(tab) == "1 tie left, 1 placed"
  open_row(tab, 1)
  expect status(tab) == finished and tally(tab) == "1 tie left, 1 placed" and tab.is_visible("Edit")
}
