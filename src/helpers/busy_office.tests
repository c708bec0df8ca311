// An office partway through its work, for tests of whole screens and for screenshots. Every name in
// it is made up.
import calls { Edit }
import server/scenarios { TestClient }
import ../../share/book { Origin }
import ../../share/reply_form { ReplyForm }
import ../account
import ../collections
import ./accounts { joined, signed_in }
import ./entries { kell, log_letter, log_reply, reply_from }

pub const natural_history = "Harlow Museum of Natural History"
pub const orrin = "Orrin County Historical Society"
pub const bremer = "Bremer Völkerkundemuseum"
pub const tate = "Ashby & Tate, dealers"
pub const lakeside = "Lakeside Art Institute"

// Returns the officer and a researcher.
pub fn busy_office() -> (TestClient, TestClient) {
  (officer, ann) = (signed_in("officer"), joined("ann"))
  _ = officer.send(Server.account.rename(Edit.of("Preservation Officer", "Marie Tallis")))
  _ = ann.send(Server.account.rename(Edit.of("ann", "Ann Redfern")))
  trace_whitcomb(officer, ann)

  mission = Origin {
    title: "Mission school beadwork",
    count: 18,
    first_institution: kell,
    year: 1921,
  }

  log_reply(
    ann,
    officer.send(Server.collections.add(mission)),
    reply_from(kell, held: 4, returned: 14),
  )
  agency = Origin { title: "Agency doctor’s collection", count: 63, first_institution: orrin }
  _ = officer.send(Server.collections.add(agency))
  (officer, ann)
}

// Of 214 items, 37 are returned and 110 are held. Harlow has 12 to explain, Orrin 9, Bremer 30 and
// Ashby & Tate 16.
fn trace_whitcomb(officer: TestClient, ann: TestClient) {
  id = officer.send(Server.collections.add(Origin {
    title: "The Whitcomb expedition",
    count: 214,
    first_institution: natural_history,
    year: 1904,
    source: "Field ledger of E. Whitcomb, pages 31 to 48: baskets, tools and clothing, shipped in nine crates.",
  }))

  replies = [
    (
      "Accession 1904.17 is in storage. Their exchange register shows three lots sent out between the wars.",
      reply_from(
        natural_history,
        held: 62,
        returned: 20,
        passed: [(kell, 70), (bremer, 30), (orrin, 20)],
        dated: "2026-09-14",
      ),
    ),
    (
      "The teaching collection was broken up in 1958. Seventeen baskets came home last spring.",
      reply_from(
        kell,
        held: 8,
        returned: 17,
        passed: [(tate, 40), (orrin, 5)],
        dated: "2026-11-02",
      ),
    ),
    (
      "The daybooks record one sale. The rest of the stock isn't mentioned.",
      reply_from(tate, passed: [(lakeside, 24)], dated: "2026-12-08"),
    ),
    ("All 24 are in the catalog.", reply_from(lakeside, held: 24, dated: "2027-01-19")),
    ("A volunteer found 16 in the annex.", reply_from(orrin, held: 16, dated: "2027-02-10")),
  ]

  for (gist, reply) in replies { log_reply(ann, id, ReplyForm { ..reply, gist }) }
  log_letter(ann, id, bremer, "2026-10-01")
  log_letter(ann, id, tate, "2027-02-15")
}
