// Finding the voided values that came.

part of series

fn find_breaches<Value: Owned + Copy + Equal>(
  ledger: [Excuse],
  reigns: [Reign],
  items: [Value],
  arrivals: [Arrival],
) -> List<Breach<Value>> {
  var breaches = List<Breach<Value>>()
  for same in arrivals.chunks_by(arrival => arrival.place) {
    if reign_at(reigns, same[0].place).governor is some(number) and ledger[number].kind == :void {
      breaches.push(Breach {
        value: items[same[0].index],
        indexes: same.map(arrival => arrival.index),
        number,
        reason: ledger[number].reason,
      })
    }
  }

  breaches
}
