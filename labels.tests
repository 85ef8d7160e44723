import tzdata
import zone { Offset, Zone }
import ./samples { city, doubtful_abbreviations, spring_calls, utc }

fn headed(places: [Place], style: ZoneStyle = :abbreviations) -> Text {
  positions: List<Size> = List.filled_by(places.size, at => at)
  heading(share_labels(positions, label_places(spring_calls(), places, style)), places)
}

fn fixed(name: Str, abbreviation: Str, seconds: OffsetSeconds) -> Place {
  Place { name, zone: Zone.from_changes(Offset { seconds, name: abbreviation }, []) }
}

test "places with the same abbreviations share them" {
  places = [city("Europe/Paris"), city("Europe/Lisbon"), city("Europe/Rome")]
  expect headed(places) == "Paris and Rome (CET/CEST); Lisbon (WET/WEST, UTC+0/+1)"
  expect headed(places, :offsets) == "Paris and Rome (UTC+1/+2); Lisbon (UTC+0/+1)"
  expect headed(places, :hidden) == "Paris, Lisbon and Rome"
}

test "an abbreviation with two meanings has its offset, even if only one is in use" {
  expect headed([city("Asia/Kolkata")]) == "Kolkata (IST, UTC+5:30)"
  expect headed([city("America/Chicago")]) == "Chicago (CST/CDT, UTC-6/-5)"
  expect headed([city("Europe/London")]) == "London (GMT/BST, UTC+0/+1)"
}

test "EST and WIT have their offsets, since they mean other times in Australia and Jakarta" {
  expect headed([city("America/Panama")]) == "Panama (EST, UTC-5)"
  expect headed([city("Asia/Jayapura")]) == "Jayapura (WIT, UTC+9)"
}

// Johannesburg's summer time, at UTC+3, was called SAST too.
test "an abbreviation has its offset if its own zone uses it differently in another season" {
  winter = [Occurrence { start: utc("1943-06-01 10:00") }]
  expect label_places(winter, [city("Africa/Johannesburg")], :abbreviations)
    == [Label { abbreviations: ["SAST"], offsets: [7200] }]
}

// The tz database writes "+03" for Arabia's AST and "+08" for Singapore's SST, so it wouldn't show
// that those have second meanings.
test "no abbreviation that people use in two ways is taken to be well known" {
  expect doubtful_abbreviations.words().filter(each => well_known_minutes.has(each)).is_empty()
}

test "one doubtful abbreviation gives them all their offsets, in the order that they're used" {
  expect headed([city("America/Denver")]) == "Denver (MST/MDT, UTC-7/-6)"
  expect headed([city("Australia/Adelaide")]) == "Adelaide (ACDT/ACST, UTC+10:30/+9:30)"
}

test "a well-known abbreviation has its offset once a place uses it differently" {
  paris = fixed("Paris", "CET", 3600)
  ship = fixed("Ship", "CET", 7200)
  expect headed([paris]) == "Paris (CET)"
  expect headed([ship]) == "Ship (CET, UTC+2)"
  expect headed([paris, ship]) == "Paris (CET, UTC+1); Ship (CET, UTC+2)"
}

test "a zone with no abbreviation is given by its offset" {
  expect headed([city("Asia/Kathmandu")]) == "Kathmandu (UTC+5:45)"
  expect headed([fixed("Ship", each("", "A\nB"), -3600)]) == "Ship (UTC-1)"
}

test "names stay distinct, and aren't repeated" {
  names = ["Portland, Oregon", "Seattle ", "seattle"]
  expect headed(names.map(name => fixed(name, "PDT", -25_200)))
    == "Portland, Oregon / Seattle (PDT, UTC-7)"
}

// By 2100, every zone has settled on one offset or on a yearly rule, so no new names appear.
test "the tz database has only ever had one meaning for each well-known abbreviation" {
  var offsets = Map<Text, Set<Int>>()
  for name in tzdata.names() {
    place = city(name)
    var moment = utc("0002-01-01 00:00")
    while moment < utc("2100-01-01 00:00") {
      offset = place.zone.offset_at(moment)
      offsets.get_or_insert(offset.name, Set<Int>()).add(offset.seconds)
      moment = place.zone.next_change(moment) else break
    }
  }

  wrong = well_known_minutes.filter((name, minutes) => offsets.get(name) != Set.of([60 * minutes]))
  expect wrong.keys() == []
}

// The hours ahead of UTC that Git's date parser gives each abbreviation that it knows.
const read_by_git = """
  ADT=-2 AST=-3 BST=1 CAT=-10 CCT=8 CDT=-5 CEST=2 CET=1 CST=-6 EADT=11 EAST=10 EDT=-4 EEST=3 EET=2
  EST=-5 FST=2 FWT=1 GMT=0 GST=10 HDT=-9 HST=-10 IDLE=12 IDLW=-12 JST=9 MDT=-6 MEST=2 MESZ=2 MET=1
  MEWT=1 MST=-7 NT=-11 NZDT=13 NZST=12 NZT=12 PDT=-7 PST=-8 UTC=0 WADT=8 WAST=7 WAT=-1 WET=0 YDT=-8
  YST=-9
  """

test "an abbreviation only goes without its offset if other software reads it the same way" {
  misread = read_by_git.words().filter(entry => {
    (name, hours) = entry.cut('=')
    minutes = well_known_minutes.get(name) else return false
    hours != "{minutes / 60}" or minutes % 60 != 0
  })

  expect misread.is_empty()
}
