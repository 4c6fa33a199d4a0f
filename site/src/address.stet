// Reading and writing the page's address, so that a reload, a bookmark or a link comes back to the
// same place. It can have these parts:
//
//     house=3         one of the twelve, by its number
//     plan=0001…z     a whole built house (codes.stet), which outranks a number
//     route=RvR       a way out of the house (links.stet)
//     workshop=list   "My houses", or with a house's id in place of `list`, the workshop
import browser
import router
import ./codes
import ./design { Design }
import ./journey { Journey }
import ./level { Level }
import ./links
import ./screens { Screen }
import ./twelve

pub type NamedHouse = unnamed | numbered(Level) | no_such_number | built(Design) | unreadable

pub fn named_house() -> NamedHouse {
  if router.query("plan") is some(code) {
    return :built(codes.read_design(code) else return :unreadable)
  }

  digits = router.query("house") else return :unnamed
  number = digits.to_int() else return :no_such_number
  :numbered(twelve.numbered(number) else return :no_such_number)
}

pub fn route_letters() -> Text? { router.query("route") }

pub fn named_screen() -> Screen {
  match router.query("workshop") {
    none | some("") => :house
    some("list") => :my_houses
    some(id) => :workshop(id)
  }
}

// The reverse of `named_screen`.
fn screen_part(screen: Screen) -> Text {
  match screen {
    :house => ""
    :my_houses => "list"
    :workshop(id) => id
  }
}

// This names the screen and the game's house, and nothing else.
fn query_for(screen: Screen, level: Level) -> Href {
  workshop = screen_part(screen)
  match (screen, level.origin) {
    (:house, :numbered(number)) => "?house={number}"
    (:house, :built(design)) => "?plan={codes.write_design(design)}"
    (_, :numbered(number)) => "?workshop={workshop}&house={number}"
    (_, :built(design)) => "?workshop={workshop}&plan={codes.write_design(design)}"
  }
}

pub fn write(screen: Screen, level: Level) { router.replace(query_for(screen, level)) }

// The rest of the address stays as it is.
pub fn write_screen(screen: Screen) {
  router.replace(router.with_current_query("?workshop={screen_part(screen)}"))
}

pub fn link_to(level: Level, route: Journey?) -> Text {
  house = "{window.location.origin}{window.location.pathname}{query_for(:house, level)}"
  if route is some(journey) { "{house}&route={links.write_route(journey)}" } else { house }
}
