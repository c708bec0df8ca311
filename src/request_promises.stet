// What's promised of requests, in the words of NOTES.md. Only claims use this, and it's never run.
import ../share/handovers { Handover }
import ./records { Request }

// The handovers that count.
pub spec fn handovers_in(requests: [Request]) -> [Handover] {
  last = requests.last() else return []
  handovers_in(requests[..requests.size - 1]) + handovers_on(last, requests.size)
}

spec fn handovers_on(request: Request, number: Int) -> [Handover] {
  institution = request.asking.institution
  request.events.filter_map(it => if it.struck is none and it.event.kind is :handover(count) {
    some(Handover { request: number, institution, dated: it.event.dated, count })
  } else {
    none
  })
}
