// The report as --json prints it.
import json
import random
import server/scenarios { CommandResult }
import ../helpers { report_of, to_csv }
import ../jumble
import ../main { in_june, run_tool, season, summer_with }

test "--json gives the same report to programs" with scenarios {
  log = to_csv(season)
  output = json.parse(run_tool([("log.csv", log)], "--slow-after 2 --json", in_june).stdout)
  chain = output.at("chains").item(0)
  expect output.at("totals").at("pushed_moves").int() == 1
  expect chain.at("opening").at("cause").text() == "withdrawal"
  expect chain.at("days_lost").int() == 14
  expect chain.at("steps").item(1).at("move").at("accepted").text() == "2026-06-15"
  expect output.at("slow_offers").item(0).at("offer").at("student").text() == "ann"
}

test "--json writes null for a step that has no move" with scenarios {
  log = to_csv(["1 capacity 1 Ash", "2 offer ann Ash"])
  output = run_tool([("log.csv", log)], "--json", in_june).stdout
  expect output.contains(`"move":null`) and output.contains(`"student":null`)
}

test "--json says which chain or swap each slow offer is in" with scenarios {
  swap: List<Text> = ["1 offer ed Twin", "20 accept ed Twin Dale", "20 accept flo Dale Twin"]
  log = to_csv(season + swap)
  output = run_tool([("log.csv", log)], "--slow-after 2 --json", in_june).stdout
  expect output.contains(`"chain":null,"swap":1,"step":1,`)
  expect output.contains(`"chain":1,"swap":null,"step":1,`)
}

test "--json has a swap of three, and the places that were held or promised twice" with scenarios {
  setup = summer_with(["Ash,3,20,20", "Birch,3,20,20", "Cedar,3,20,20", "Dale,3,20,21"])
  log = """
    date,event,student,school,grade,from_school
    2026-08-10,offer,Ann,Ash,3,
    2026-08-10,offer,Bob,Birch,3,
    2026-08-10,offer,Cy,Cedar,3,
    2026-08-12,acceptance,Ann,Ash,3,Birch
    2026-08-13,acceptance,Bob,Birch,3,Cedar
    2026-08-17,withdrawal,Bob,Cedar,3,
    2026-08-26,acceptance,Cy,Cedar,3,Ash
    2026-08-14,withdrawal,Dev,Dale,3,
    2026-08-15,offer,Eli,Dale,3,
    2026-08-16,refusal,Eli,Dale,3,
    """
  output = [
    `{"first_record":"2026-08-10","as_of":"2026-08-26","opening_day":"2026-08-24","slow_after":5,`,
    `"totals":{"moves":3,"families":3,"days_lost":0,"late_moves":1,"pushed_moves":1},"doubts":[],`,
    `"slow_offers":[{"chain":null,"swap":1,"step":2,"place":{"school":"Cedar","grade":"3"},`,
    `"offer":{"student":"Cy","made":"2026-08-10","since":"2026-08-10","until":"2026-08-26",`,
    `"outcome":"accepted","idle_days_before":0,"days_out":16,"days_over":11,"asked":null},`,
    `"pushed_alone":1,"pushed_with_others":0}],"idle":[],"held_twice":[{"student":"Bob",`,
    `"kept":{"school":"Cedar","grade":"3"},"taken":{"school":"Birch","grade":"3"},`,
    `"since":"2026-08-13","until":"2026-08-17","days":4}],"promised_twice":[{"date":"2026-08-15",`,
    `"place":{"school":"Dale","grade":"3"},"student":"Eli","rival":null,"outcome":"declined"}],`,
    `"swaps":[{"moves":[{"student":"Ann","family":null,"accepted":"2026-08-12",`,
    `"timing":"on_time","to":{"school":"Ash","grade":"3"},"from":{"school":"Birch","grade":"3"},`,
    `"still_holds":null,"left":"2026-08-12"},{"student":"Cy","family":null,`,
    `"accepted":"2026-08-26","timing":"pushed_late","to":{"school":"Cedar","grade":"3"},`,
    `"from":{"school":"Ash","grade":"3"},"still_holds":null,"left":"2026-08-26"},`,
    `{"student":"Bob","family":null,"accepted":"2026-08-13","timing":"on_time",`,
    `"to":{"school":"Birch","grade":"3"},"from":{"school":"Cedar","grade":"3"},`,
    `"still_holds":null,"left":"2026-08-17"}]}],"never_offered":[],`,
    `"opened_nothing":[{"date":"2026-08-14","student":"Dev","place":{"school":"Dale",`,
    `"grade":"3"}}],"chains":[],"waiting_lists":[],"cuts":[]}`,
    "\n",
  ].join("")
  expect run_tool([("log.csv", log)], "--json", setup) == CommandResult { stdout: output }
}

test "--json has the requests, the unwanted days and the waiting lists" with scenarios {
  requests = """
    date,student,school,grade,rank
    2026-07-04,Cara,Ash,3,
    2026-07-10,Ben,Ash,3,1
    2026-07-11,Dev,Ash,3,2
    """
  log = """
    date,event,student,school,grade,from_school,places
    2026-07-01,withdrawal,Ada,Ash,3,,
    2026-07-12,offer,Ben,Ash,3,,
    2026-07-13,acceptance,Ben,Ash,3,,
    """
  output = [
    `{"first_record":"2026-07-01","as_of":"2026-07-13","opening_day":"2026-08-24","slow_after":5,`,
    `"totals":{"moves":1,"families":1,"days_lost":9,"late_moves":0,"pushed_moves":0},"doubts":[],`,
    `"slow_offers":[],"idle":[{"place":{"school":"Ash","grade":"3"},"filled":1,"still_open":0,`,
    `"idle_days_until_filled":8,"idle_days_still_open":0,"offer_days":1,"unwanted_days":3}],`,
    `"held_twice":[],"promised_twice":[],"swaps":[],"never_offered":[],"opened_nothing":[],`,
    `"chains":[{"opening":{"date":"2026-07-01","place":{"school":"Ash","grade":"3"},`,
    `"cause":"withdrawal","student":"Ada","places":1},"moves":1,"families":1,"days_lost":9,`,
    `"ending":"no_old_place","steps":[{"place":{"school":"Ash","grade":"3"},`,
    `"opened":"2026-07-01","offers":[{"student":"Ben","made":"2026-07-12","since":"2026-07-12",`,
    `"until":"2026-07-13","outcome":"accepted","idle_days_before":2,"days_out":1,"days_over":0,`,
    `"asked":"2026-07-10"}],"move":{"student":"Ben","family":null,"accepted":"2026-07-13",`,
    `"timing":"on_time","to":{"school":"Ash","grade":"3"},"from":null,"still_holds":null,`,
    `"left":null},"idle_days":8,"offer_days":1,"held_twice_days":0,"unwanted_days":3,"closed":null}]}],`,
    `"waiting_lists":[{"place":{"school":"Ash","grade":"3"},"free":0,`,
    `"children":[{"student":"Dev","asked":"2026-07-11","rank":2},{"student":"Cara",`,
    `"asked":"2026-07-04","rank":null}]}],"cuts":[]}`,
    "\n",
  ].join("")
  expect run_tool([("requests.csv", requests), ("log.csv", log)], "--json")
    == CommandResult { stdout: output }
}

test "--json has the closed place and the cuts" with scenarios {
  setup = summer_with(["Ash,3,20,20", "Birch,3,20,20"])
  log = """
    date,event,student,school,grade,from_school,places
    2026-07-01,withdrawal,Ada,Ash,3,,
    2026-07-02,offer,Ben,Ash,3,,
    2026-07-03,acceptance,Ben,Ash,3,Birch,
    2026-07-05,offer,Cara,Birch,3,,
    2026-07-08,refusal,Cara,Birch,3,,
    2026-07-15,capacity,,Birch,3,,-1
    """
  output = [
    `{"first_record":"2026-07-01","as_of":"2026-07-15","opening_day":"2026-08-24","slow_after":5,`,
    `"totals":{"moves":1,"families":1,"days_lost":2,"late_moves":0,"pushed_moves":0},"doubts":[],`,
    `"slow_offers":[],"idle":[{"place":{"school":"Birch","grade":"3"},"filled":0,"still_open":0,`,
    `"idle_days_until_filled":9,"idle_days_still_open":0,"offer_days":3,"unwanted_days":0},`,
    `{"place":{"school":"Ash","grade":"3"},"filled":1,"still_open":0,"idle_days_until_filled":1,`,
    `"idle_days_still_open":0,"offer_days":1,"unwanted_days":0}],"held_twice":[],`,
    `"promised_twice":[],"swaps":[],"never_offered":[],"opened_nothing":[],`,
    `"chains":[{"opening":{"date":"2026-07-01","place":{"school":"Ash","grade":"3"},`,
    `"cause":"withdrawal","student":"Ada","places":1},"moves":1,"families":1,"days_lost":2,`,
    `"ending":"closed","steps":[{"place":{"school":"Ash","grade":"3"},"opened":"2026-07-01",`,
    `"offers":[{"student":"Ben","made":"2026-07-02","since":"2026-07-02","until":"2026-07-03",`,
    `"outcome":"accepted","idle_days_before":1,"days_out":1,"days_over":0,"asked":null}],`,
    `"move":{"student":"Ben","family":null,"accepted":"2026-07-03","timing":"on_time",`,
    `"to":{"school":"Ash","grade":"3"},"from":{"school":"Birch","grade":"3"},"still_holds":null,`,
    `"left":"2026-07-03"},"idle_days":1,"offer_days":1,"held_twice_days":0,"unwanted_days":0,`,
    `"closed":null},{"place":{"school":"Birch","grade":"3"},"opened":"2026-07-03",`,
    `"offers":[{"student":"Cara","made":"2026-07-05","since":"2026-07-05","until":"2026-07-08",`,
    `"outcome":"declined","idle_days_before":2,"days_out":3,"days_over":0,"asked":null}],`,
    `"move":null,"idle_days":9,"offer_days":3,"held_twice_days":0,"unwanted_days":0,`,
    `"closed":"2026-07-15"}]}],"waiting_lists":[],"cuts":[{"date":"2026-07-15",`,
    `"place":{"school":"Birch","grade":"3"},"places":1}]}`,
    "\n",
  ].join("")
  expect run_tool([("log.csv", log)], "--json", setup) == CommandResult { stdout: output }
}

// Notes the names in each object, by where it is in the report, and compares them with the others'.
fn check_names(node: json.Node, path: Str, edit seen: Map<Text, List<Text>>) {
  if node.as_list() is some(items) {
    for item in items { check_names(item, path, edit seen) }
  }

  var names = List<Text>()
  for member in node.as_object() else return {
    names.push(member.name)
    check_names(member.value, "{path}.{member.name}", edit seen)
  }

  expect seen.get_or_insert(path, names) == names
}

test "in JSON, each kind of object always has the same fields" (seed: u64, has_lists: Bool) {
  var rng = random.new(seed), seen = Map<Text, List<Text>>()
  rows = jumble.draw(edit rng)
  cuts = jumble.draw_cuts(rows, edit rng)
  asks = if has_lists { jumble.draw_asks(edit rng) } else { [] }
  lines = jumble.lines(rows + cuts.first_items(each(0, 10)), asks)
  output = json.parse(json.encode(report_of(lines)))
  check_names(output.root(), "", edit seen)
}
