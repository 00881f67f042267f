# Notes

## Open questions
- **Does "no reuse" forbid cloning that client's own proposal?** Taken as no. A client's permission
  covers its name and its case studies. Sections are the firm's writing, and one that must stay with
  its client is marked confidential.
- **What if a client's name is an ordinary word, such as Target?** The spec gives no override, so the
  word blocks every other client's release. A partner can register a longer name in its place.
- **What if one client's name is inside another's?** "Acme Logistics" is read as that client, and not
  also as "Acme". Otherwise no bid to Acme Logistics could ever be released.
- **Do departed staff block a release?** The spec only says to flag them, so the partner decides.

## Rules that must always hold
1. A proposal is never released while its text has another client's name or alias, unless that
   client allows named reuse.
2. A case study is only cloned or released in a version that its client allows.
3. Prices, private comments and confidential sections never travel with a clone.
4. Editing a clone never changes a character of its source, and nothing changes a released proposal.
5. Only a partner releases a proposal, and only the text that they read.
6. When a client withdraws permission, every draft that it affects is on the partners' list.
