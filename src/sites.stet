// Ranks the sites. Their totals are worked out from the saved patterns each time, so the two can't
// disagree.
part of patterns

pub data SiteTotals { site: Site, micros: i128 = 0, runs: i128 = 0, patterns: Int = 0 }

// A site, with the shape that costs the most there, and what drives that shape's longest loop.
pub data RankedSite { totals: SiteTotals, shape: Shape, driver: Query? }

spec fn micros_at(rows: [(PatternKey, Pattern)], site: Site) -> Int {
  rows.sum(row => if row.1.site == site { row.1.micros } else { 0 })
}

spec fn runs_at(rows: [(PatternKey, Pattern)], site: Site) -> Int {
  rows.sum(row => if row.1.site == site { row.1.runs } else { 0 })
}

spec fn patterns_at(rows: [(PatternKey, Pattern)], site: Site) -> Int {
  rows.count(row => row.1.site == site)
}

// The site has patterns among these rows, and its totals are those of all of them and no others.
spec fn add_up_to(rows: [(PatternKey, Pattern)], totals: SiteTotals) -> Bool {
  totals.micros == micros_at(rows, totals.site)
    and totals.runs == runs_at(rows, totals.site)
    and totals.patterns == patterns_at(rows, totals.site) > 0
}

// Returns the sites that took the most time, in order, after the first `skip` of them.
pub fn State.site_ranking(self, count: Size, skip: Size) -> List<RankedSite> {
  claim every ranked in result { add_up_to(@patterns.entries(), ranked.totals) }
  claim every j in 0..result.size {
    every i in 0..j {
      result[i].totals.micros >= result[j].totals.micros
        and result[i].totals.site != result[j].totals.site
    }
  }

  // The first page leaves out no site that cost more than one that it lists.
  claim every site: Site {
    if skip == 0
        and patterns_at(@patterns.entries(), site) > 0
        and not result.any(ranked => ranked.totals.site == site) {
      result.size == count
        and every ranked in result { ranked.totals.micros >= micros_at(@patterns.entries(), site) }
    }
  }

  sites = @costliest_sites()
  sites[min(skip, sites.size)..].first_items(count).map(totals => {
    shape = @costliest_shape(totals.site) else panic("a listed site has no patterns")
    RankedSite { totals, shape, driver: @main_driver(totals.site, shape) }
  })
}

fn State.costliest_sites(self) -> List<SiteTotals> {
  claim every totals in result { add_up_to(@patterns.entries(), totals) }
  claim every site: Site {
    patterns_at(@patterns.entries(), site) == 0 or any totals in result { totals.site == site }
  }

  claim every j in 0..result.size {
    every i in 0..j {
      result[i].micros >= result[j].micros and result[i].site != result[j].site
    }
  }

  var sites = @site_totals().values()
  sites.sort_by(totals => (-totals.micros, totals.site[..]))
  sites
}

spec fn are_totals_of(sites: Map<Site, SiteTotals>, rows: [(PatternKey, Pattern)]) -> Bool {
  every site: Site {
    if sites.get(site) is some(totals) {
      totals.site == site and add_up_to(rows, totals)
    } else {
      patterns_at(rows, site) == 0 and micros_at(rows, site) == 0 and runs_at(rows, site) == 0
    }
  }
}

fn State.site_totals(self) -> Map<Site, SiteTotals> {
  claim are_totals_of(result, @patterns.entries())

  var sites = Map<Site, SiteTotals>()
  for done, key in @patterns.all().keys() {
    invariant are_totals_of(sites, @patterns.entries()[..done])

    pattern = @patterns.get(key) else panic("the table has a key with no row")
    site = pattern.site else continue
    edit totals = sites.get_or_insert(site, SiteTotals { site })
    totals.micros += pattern.micros
    totals.runs += pattern.runs
    totals.patterns += 1
  }

  sites
}

// The shape whose patterns at the site cost the most together.
fn State.costliest_shape(self, site: Site) -> Shape? {
  var totals = Map<[u8; 32], i128>()  // By hash, since one site may have 40 MB of shapes.
  var best: (i128, Shape)? = none
  for row in @patterns.all_with_key(it => it.site, site) {
    pattern = row.value()
    edit total = totals.get_or_insert(sha256.sha256(pattern.shape.text), 0)
    total += pattern.micros
    if best is some((most, rival)) and (-most, rival.text[..]) <= (-total, pattern.shape.text[..]) {
      continue
    }

    best = (total, pattern.shape)
  }

  (try best).1
}

// The driver of the shape's loop with the most runs at the site. A repeat's is only a guess.
fn State.main_driver(self, site: Site, shape: Shape) -> Query? {
  var best: (i128, Query)? = none
  for row in @patterns.all_with_key(it => it.site, site) {
    pattern = row.value()
    if pattern.kind is not :loop or pattern.shape != shape { continue }
    driver = pattern.driver_query() else panic("a loop has no driver")
    if best is some((most, rival))
        and (-most, rival.byte_order()) <= (-pattern.runs, driver.byte_order()) {
      continue
    }

    best = (pattern.runs, driver)
  }

  (try best).1
}
