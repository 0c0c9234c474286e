// Data folders that earlier builds wrote. Each is a list of paths with their contents.
import codec

pub type Folder = List<(Text, List<u8>)>

// The last build without sites wrote this, for the request in README.md.
pub fn before_sites() -> Folder { folder(journal_before_sites, "1001116342 1674 5 2 1428") }

// This has one request, of three posts with two comments each, and a user for each comment.
pub fn with_sites() -> Folder { folder(journal_with_sites, "4001931551 2177 5 2 1685") }

fn folder(journal_start: Str, end: Str) -> Folder {
  var journal = codec.from_base64(journal_start) else panic("the journal isn't base64")
  journal.grow_to(69_632, 0)  // It ended in zeros, up to this size.
  [
    ("data/state.0", concat(["\n", "-".repeat(62), "\n"])),
    ("data/state.1", journal),
    ("data/state.end", concat(["\n", end, "\n"])),
  ]
}

const journal_before_sites = """
  CgoKCgoKCgoKCgoKCgoKCgoKCgoKCgoKCgoKCgoKCgoKCgoKCgoKCgoKCgoKMjMyNjkwMTA0NiAjMiAxNDI4CgozMjI5NDEz
  Njc3IDAgAwhwYXR0ZXJucwICABdraXRfa2V5c191c2VkIHZlcnNpb24gMgICABZraXRfa2V5c19kdWUgdmVyc2lvbiAyAgIA
  CgoyODA5NDcyODg5IDAgAwhwYXR0ZXJucwEBWIOrHB+H1MkeQAcNbnxkBoXBYeqgBKkUueDCgTxjoQLfMOXISmhlYWRfc3Rh
  cnRBAGFRZmVlNDlhMTQ0MzM0YzIwM2FAUWYyODgwZGNiYzY4NjBkMTNkQGAAAQH/GwQAAAAAAACC/Cfl12ZIcGF0dGVybnNh
  wbW1GCBXa2l0X2tleXNfdXNlZCB2ZXJzaW9uIDJjwHZrwNjzwNjzVmtpdF9rZXlzX2R1ZSB2ZXJzaW9uIDJkwHZrwHZrwNjz
  wNjzeGAZpx+CcEK6fcDZ7GFIcGF0dGVybnMZUDuCcEK6fcDZ7GFEa2luZBnlRIJwQrp9wNnsYUVzaGFwZRmL/IJwQrp9wNns
  YUZkcml2ZXIZf2eCcEK6fcDZ7GFFb3V0ZXIZfjyCcEK6fcDZ7GFIcmVxdWVzdHMZCfeCcEK6fcDZ7GFEcnVucxmVnYJwQrp9
  wNnsYUZtaWNyb3MZByWCcEK6fcDZ7GFLZHJpdmVyX3Jvd3MZIv2CcEK6fcDZ7GFHc2xvd2VzdBkIt4JwQrp9wNnsYUpoZWFk
  X3N0YXJ0GRg3gnBCun3A2exhR3JlcXVlc3QZ2POCcEK6fcDZ7GFEdGV4dBmElYJwQrp9wNnsYURsb29wGbFxgnBCun3A2exh
  RnJlcGVhdBmFb4JwQrp9wNnsYU1raXRfa2V5c191c2VkGXyGgnBCun3A2exhTGtpdF9rZXlzX2R1ZRn6m4JwQrp9wNnsYUV1
  bnRpbBnm54JwQrp9wNnsYUNzdW0Z5j2CcEK6fcDZ7GFEcm9sZRm0P4JwQrp9wNnsYUVyZXBseRmDmIJwQrp9wNnsYUhyZXNw
  b25zZRlqMYJwQrp9wNnsYUdmYWlsdXJlGaTNgnBCun3A2exhRnN0YXR1cxl0JYJwQrp9wNnsYUhjYW5jZWxlZBkWLIJwQrp9
  wNnsYUdtZXNzYWdlGeUFgnBCun3A2exhRWZpZWxkGWrhgnBCun3A2exhRWxhYmVsGY4agnBCun3A2exhRWNhdXNlGcWVgnBC
  un3A2exhRGNvZGUZuzCCcEK6fcDZ7GFIcHJvYmxlbXMZuqaCcEK6fcDZ7GFGcmVhc29uGR+JgnBCun3A2exhRHNhaWQZ4T6C
  cEK6fcDZ7GFHaW52YWxpZBk4noJwQrp9wNnsYUhyZWplY3RlZBlfGYJwQrp9wNnsYUl0b29fbGFyZ2UZyeqCcEK6fcDZ7GFM
  YWxyZWFkeV9kb25lGTE6gnBCun3A2exhTGtleV9jb25mbGljdBnfooJwQrp9wNnsYURib2R5GYwPgnBCun3A2exhR2hlYWRl
  cnMZ3zCCcEK6fcDZ7GFEbmFtZRmUkYJwQrp9wNnsYUV2YWx1ZRlJpoJwQrp9wNnsYUVlbXB0eRnilIJwQrp9wNnsYURqc29u
  GbW1gnBCun3A2exhRWJ5dGVzGbxAgnBCun3A2exhTGtpdF9zdG9yZV9pZBnjhIJwQrp9wNnsYU1raXRfZmlsZXNfdGFnGebC
  gnBCun3A2exhUWtpdF9maWxlc19yZWNvdW50CgozOTYzMzk1MDYwIDAgAwxraXRfc3RvcmVfaWQBAAHgDWtpdF9maWxlc190
  YWcBAAHgEWtpdF9maWxlc19yZWNvdW50AQAB4AtraXRfbGFzdF9pZAEAAQAKCjI3NzU5MjU1MjYgMyAKCjE2NzY5NTcwMDYg
  MTQyOCADCHBhdHRlcm5zAgIBJac6/7sU5Hdfpye/T2MR7Y6n1dlc0JBIj6eSgfOvPbQUpNHQ2JF+igclUDt+POVEf2eVnQi3
  CfeL/CL9A8CElQGB2PNYIHNlbGVjdCAqIGZyb20gdXNlcnMgd2hlcmUgaWQgPSA/4BniBAADgdjzWCNzZWxlY3QgKiBmcm9t
  IHBvc3RzIHdoZXJlIHRvcGljID0gP4MYN5WdCfdFcmVxLTEZ4gQDDGtpdF9zdG9yZV9pZAEAIlggZGE5MzkxYzk5NjZhODBh
  MGUxNmI5OTI2MWFjZWE2N2MKCjI3MzA2MjM2OTkgPTE2NzQK
  """

const journal_with_sites = """
  CgoKCgoKCgoKCgoKCgoKCgoKCgoKCgoKCgoKCgoKCgoKCgoKCgoKCgoKCgoKMzIzMjE5MzcyNiAjMiAxNjg1CgozMjI5NDEz
  Njc3IDAgAwhwYXR0ZXJucwICABdraXRfa2V5c191c2VkIHZlcnNpb24gMgICABZraXRfa2V5c19kdWUgdmVyc2lvbiAyAgIA
  Cgo1OTM1ODQ1OTEgMCADCHBhdHRlcm5zAQGMg6scH4fUyR6mGJFZf2QGhcFh6qAEqRS54MKBPGOkAt8w5chKaGVhZF9zdGFy
  dEEARHNpdGVB4Etkcml2ZXJfc2l0ZUHgSm91dGVyX3NpdGVB4GJRZmVlNDlhMTQ0MzM0YzIwM2FRZjI4ODBkY2JjNjg2MGQx
  M2RAUWYzODg5MDBhOTUwMGYxMTY5QGAPZnJlZV9oZWFkX3N0YXJ0AQFLg6scH4fUyR6mGJFZf2QGhcFh6qAEqRS54MKBPGOh
  At8w5chPZnJlZV9oZWFkX3N0YXJ0QQBgQFFmZjg5MDc4YjI3MTUxZWFjMkBgAAEB/3cEAAAAAAAAgvwn5ddmSHBhdHRlcm5z
  YcG1tRggV2tpdF9rZXlzX3VzZWQgdmVyc2lvbiAyY8B2a8DY88DY81ZraXRfa2V5c19kdWUgdmVyc2lvbiAyZMB2a8B2a8DY
  88DY83hoGacfgnBCun3A2exhSHBhdHRlcm5zGYekgnBCun3A2exhT2ZyZWVfaGVhZF9zdGFydBlQO4JwQrp9wNnsYURraW5k
  GeVEgnBCun3A2exhRXNoYXBlGYv8gnBCun3A2exhRmRyaXZlchl/Z4JwQrp9wNnsYUVvdXRlchl+PIJwQrp9wNnsYUhyZXF1
  ZXN0cxkJ94JwQrp9wNnsYURydW5zGZWdgnBCun3A2exhRm1pY3JvcxkHJYJwQrp9wNnsYUtkcml2ZXJfcm93cxki/YJwQrp9
  wNnsYUdzbG93ZXN0GQi3gnBCun3A2exhSmhlYWRfc3RhcnQZ39mCcEK6fcDZ7GFEc2l0ZRnx5IJwQrp9wNnsYUtkcml2ZXJf
  c2l0ZRkStoJwQrp9wNnsYUpvdXRlcl9zaXRlGRg3gnBCun3A2exhR3JlcXVlc3QZ2POCcEK6fcDZ7GFEdGV4dBmElYJwQrp9
  wNnsYURsb29wGbFxgnBCun3A2exhRnJlcGVhdBmFb4JwQrp9wNnsYU1raXRfa2V5c191c2VkGXyGgnBCun3A2exhTGtpdF9r
  ZXlzX2R1ZRn6m4JwQrp9wNnsYUV1bnRpbBnm54JwQrp9wNnsYUNzdW0Z5j2CcEK6fcDZ7GFEcm9sZRm0P4JwQrp9wNnsYUVy
  ZXBseRmDmIJwQrp9wNnsYUhyZXNwb25zZRlqMYJwQrp9wNnsYUdmYWlsdXJlGaTNgnBCun3A2exhRnN0YXR1cxl0JYJwQrp9
  wNnsYUhjYW5jZWxlZBkWLIJwQrp9wNnsYUdtZXNzYWdlGeUFgnBCun3A2exhRWZpZWxkGWrhgnBCun3A2exhRWxhYmVsGY4a
  gnBCun3A2exhRWNhdXNlGcWVgnBCun3A2exhRGNvZGUZuzCCcEK6fcDZ7GFIcHJvYmxlbXMZuqaCcEK6fcDZ7GFGcmVhc29u
  GR+JgnBCun3A2exhRHNhaWQZ4T6CcEK6fcDZ7GFHaW52YWxpZBk4noJwQrp9wNnsYUhyZWplY3RlZBlfGYJwQrp9wNnsYUl0
  b29fbGFyZ2UZyeqCcEK6fcDZ7GFMYWxyZWFkeV9kb25lGTE6gnBCun3A2exhTGtleV9jb25mbGljdBnfooJwQrp9wNnsYURi
  b2R5GYwPgnBCun3A2exhR2hlYWRlcnMZ3zCCcEK6fcDZ7GFEbmFtZRmUkYJwQrp9wNnsYUV2YWx1ZRlJpoJwQrp9wNnsYUVl
  bXB0eRnilIJwQrp9wNnsYURqc29uGbW1gnBCun3A2exhRWJ5dGVzGbxAgnBCun3A2exhTGtpdF9zdG9yZV9pZBnjhIJwQrp9
  wNnsYU1raXRfZmlsZXNfdGFnGebCgnBCun3A2exhUWtpdF9maWxlc19yZWNvdW50CgoxNDg0MjU2MzU3IDAgAw9mcmVlX2hl
  YWRfc3RhcnQBAAEADGtpdF9zdG9yZV9pZAEAAeANa2l0X2ZpbGVzX3RhZwEAAeARa2l0X2ZpbGVzX3JlY291bnQBAAHgC2tp
  dF9sYXN0X2lkAQABAAoKMjc3NTkyNTUyNiAzIAoKMzcyOTA3NDQ1OCAxNjg1IAMIcGF0dGVybnMCAgIlp9s8/u3pMmynK3vY
  71JPp6exHomadgy4p783XEC7EIOkgSUz6I6NByVQO3485UR/Z5WdErYIt9/Z8eQJ94v8Iv0DwISVAYHY81goc2VsZWN0ICog
  ZnJvbSBjb21tZW50cyB3aGVyZSBwb3N0X2lkID0gP+AZuAvgAEpwb3N0LmVyYjo3SnBvc3RzLnJiOjkDgdjzU3NlbGVjdCAq
  IGZyb20gcG9zdHODGDeVnQn3QXIZuAsDJae4sCDumX4Rpy5FiAWHgnanlAQ3L95hSaf7u4sg5Z5jJ6SCJC+wvo0HJVA7fjzl
  RH9nlZ0Stgi339nx5An3i/wi/QbAhJUBgdjzWCBzZWxlY3QgKiBmcm9tIHVzZXJzIHdoZXJlIGlkID0gP4HY81NzZWxlY3Qg
  KiBmcm9tIHBvc3RzGXAXSnBvc3RzLnJiOjkATGF2YXRhci5lcmI6MUpwb3N0LmVyYjo3BoHY81goc2VsZWN0ICogZnJvbSBj
  b21tZW50cyB3aGVyZSBwb3N0X2lkID0gP4MYN5WdCfdBchlwFwYMa2l0X3N0b3JlX2lkAQAiWCBlOTBmMWUwOTM2MWNmMjFm
  YmYwYWE1OWZlMGI3ZmNlNAoKMjgwNTk5NjY2MyA9MjE3Nwo=
  """
