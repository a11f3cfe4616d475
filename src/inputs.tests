// Helpers for the tests that try one switch by itself.
import bitset { BitSet }
import ./news { Offer, Report }
import ./switch { Input, Role, Switch }
import ./wiring { Id }

fn report_of(racks: [Size], last_resorts: [Size] = []) -> Frozen<Report> {
  Frozen.of(Report {
    reach: BitSet.of(racks),
    known: BitSet.of(racks),
    last_resorts: BitSet.of(last_resorts),
  })
}

pub fn child(id: Id, racks: [Size], last_resorts: [Size] = []) -> Input {
  :heard(id, :from_child(report_of(racks, last_resorts)))
}

pub fn peer(id: Id, racks: [Size]) -> Input { :heard(id, :from_peer(report_of(racks))) }
pub fn parent(id: Id, offer: Offer) -> Input { :heard(id, :from_parent(Frozen.of(offer))) }
pub fn all_but(racks: [Size]) -> Offer { Offer { routes: :all_but(BitSet.of(racks)) } }
pub fn only(racks: [Size]) -> Offer { Offer { routes: :only(BitSet.of(racks)) } }

pub fn with_last_resorts(offer: Offer, last_resorts: Offer) -> Offer {
  Offer { ..offer, last_resorts: last_resorts.routes }
}

pub fn switch_after(role: Role, inputs: [Input]) -> Switch {
  var switch = Switch.new(role)
  switch.receive(inputs)
  switch
}
