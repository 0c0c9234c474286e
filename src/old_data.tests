// The data folder that the last build without sites wrote for the request in README.md.
import codec

pub const first_file = "\n--------------------------------------------------------------\n"
pub const end_file = "\n1001116342 1674 5 2 1428\n"

// The journal ended in zeros, up to this size.
pub fn journal() -> List<u8> {
  var bytes = codec.from_base64(journal_start) else panic("the journal isn't base64")
  bytes.grow_to(69_632, 0)
  bytes
}

const journal_start = """
  CgoKCgoKCgoKCgoKCgoKCgoKCgoKCgoKCgoKCgoKCgoKCgoKCgoKCgoKCgoKMjMyNjkwMTA0NiAjMiAxNDI4CgozMjI5NDEz
  Njc3IDAgAwhwYXR0ZXJucwICABdraXRfa2V5c191c2VkIHZlcnNpb24gMgICABZraXRfa2V5c19kdWUgdmVyc2lvbiAyAgIA
  CgoyODA5NDcyODg5IDAgAwhwYXR0ZXJucwEBWIOrHB+H1MkeQAcNbnxkBoXBYeqgBKkUueDCgTxjoQLfMOXISmhlYWRfc3Rh
  cnRBAGFRZmVlNDlhMTQ0MzM0YzIwM2FAUWYyODgwZGNiYzY4NjBkMTNkQGAAAQH/GwQAAAAAAACC/Cfl12ZIcGF0dGVybnNh
  wbW1GCBXa2l0X2tleXNfdXNlZCB2ZXJzaW9uIDJjwHZrwNjzwNjzVmtpdF9rZXlzX2R1ZSB2ZXJzaW9uIDJkwHZrwHZrwNjz
  wNjzeGAZpx+CcEK6fcDZ7GFIcGF0dGVybnMZUDuCcEK6fcDZ7GFEa2luZBnlRIJwQrp9wNnsYUVzaGFwZRmL/IJwQrp9wNns
  YUZkcml2ZXIZf2eCcEK6fcDZ7GFFb3V0ZXIZfjyCcEK6fcDZ7GFIcmVxdWVzdHMZCfeCcEK6fcDZ7GFEcnVucxmVnYJwQrp9
  wNnsYUZtaWNyb3MZByWCcEK6fcDZ7GFLZHJpdmVyX3Jvd3MZIv2CcEK6fcDZ7GFHc2xvd2VzdBkIt4JwQrp9wNnsYUpoZWFk
  X3N0YXJ0GRg3gnBCun3A2exhR3JlcXVlc3QZ2POCcEK6fcDZ7GFEdGV4dBmElYJwQrp9wNnsYURsb29wGbFxgnBCun3A2exh
  RnJlcGVhdBmFb4JwQrp9wNnsYU1raXRfa2V5c191c2VkGXyGgnBCun3A2exhTGtpdF9rZXlzX2R1ZRn6m4JwQrp9wNnsYUV1
  bnRpbBnm54JwQrp9wNnsYUNzdW0Z5j2CcEK6fcDZ7GFEcm9sZRm0P4JwQrp9wNnsYUVyZXBseRmDmIJwQrp9wNnsYUhyZXNw
  b25zZRlqMYJwQrp9wNnsYUdmYWlsdXJlGaTNgnBCun3A2exhRnN0YXR1cxl0JYJwQrp9wNnsYUhjYW5jZWxlZBkWLIJwQrp9
  wNnsYUdtZXNzYWdlGeUFgnBCun3A2exhRWZpZWxkGWrhgnBCun3A2exhRWxhYmVsGY4agnBCun3A2exhRWNhdXNlGcWVgnBC
  un3A2exhRGNvZGUZuzCCcEK6fcDZ7GFIcHJvYmxlbXMZuqaCcEK6fcDZ7GFGcmVhc29uGR+JgnBCun3A2exhRHNhaWQZ4T6C
  cEK6fcDZ7GFHaW52YWxpZBk4noJwQrp9wNnsYUhyZWplY3RlZBlfGYJwQrp9wNnsYUl0b29fbGFyZ2UZyeqCcEK6fcDZ7GFM
  YWxyZWFkeV9kb25lGTE6gnBCun3A2exhTGtleV9jb25mbGljdBnfooJwQrp9wNnsYURib2R5GYwPgnBCun3A2exhR2hlYWRl
  cnMZ3zCCcEK6fcDZ7GFEbmFtZRmUkYJwQrp9wNnsYUV2YWx1ZRlJpoJwQrp9wNnsYUVlbXB0eRnilIJwQrp9wNnsYURqc29u
  GbW1gnBCun3A2exhRWJ5dGVzGbxAgnBCun3A2exhTGtpdF9zdG9yZV9pZBnjhIJwQrp9wNnsYU1raXRfZmlsZXNfdGFnGebC
  gnBCun3A2exhUWtpdF9maWxlc19yZWNvdW50CgozOTYzMzk1MDYwIDAgAwxraXRfc3RvcmVfaWQBAAHgDWtpdF9maWxlc190
  YWcBAAHgEWtpdF9maWxlc19yZWNvdW50AQAB4AtraXRfbGFzdF9pZAEAAQAKCjI3NzU5MjU1MjYgMyAKCjE2NzY5NTcwMDYg
  MTQyOCADCHBhdHRlcm5zAgIBJac6/7sU5Hdfpye/T2MR7Y6n1dlc0JBIj6eSgfOvPbQUpNHQ2JF+igclUDt+POVEf2eVnQi3
  CfeL/CL9A8CElQGB2PNYIHNlbGVjdCAqIGZyb20gdXNlcnMgd2hlcmUgaWQgPSA/4BniBAADgdjzWCNzZWxlY3QgKiBmcm9t
  IHBvc3RzIHdoZXJlIHRvcGljID0gP4MYN5WdCfdFcmVxLTEZ4gQDDGtpdF9zdG9yZV9pZAEAIlggZGE5MzkxYzk5NjZhODBh
  MGUxNmI5OTI2MWFjZWE2N2MKCjI3MzA2MjM2OTkgPTE2NzQK
  """
