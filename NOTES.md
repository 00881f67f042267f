# Notes

## Rules that must always hold
1. A proposal is never released while its text has another client's name or alias, unless that
   client allows named reuse. Nothing that a consultant registers changes that, and nor does any detail or
   acceptance.
2. A case study is only cloned or released in a version that its client allows.
3. Prices, private comments and confidential sections never travel with a clone, even one for the
   same client or in a standard section. That includes every digit of each number that README.md's rule
   for fees counts as a price.
4. Editing a clone never changes a character of its source, and nothing changes a released proposal.
5. Only a partner releases a proposal, and only the text that they read.
6. When a client withdraws permission, every draft that it affects is on the partners' list, whatever
   else is stored. Each page answers within 20 seconds.
7. Changing straight apostrophes to curly ones, in a text or in a registered name, never changes which
   names and details are flagged or swapped.
8. Someone who has left, been demoted or had their token replaced can't use the access that they lost,
   even in a request whose body was still arriving. No token that a partner made for someone else ever
   works again once that partner has left or been demoted.
9. An earlier client's name or detail that's found in a clone's title or sections, and is neither swapped
   nor blanked, is flagged unless a rule below excuses it. No proposal is released with such a detail,
   current or former, unless the partner accepted its flag. That holds however many clones lie between.
10. A clone never writes the new client's name or details into a standard section. Marking a section as
    standard lifts no flag, and changes nothing in how the other parts are cloned.
11. A swap never changes part of a longer number, of a word that ends in n't, or of a longer staff name.

## Other rules

### Finding names
These apply to clients' names, aliases and details, and to the staff's names.
- Invisible characters don't count, and "&" of any width is "and". The apostrophes ', ’ and ‘ are alike,
  and so are the hyphens -, U+2010 and U+2011.
- A name is found with any punctuation between its words. Within a word, a text may only add an
  apostrophe before the last s, as in "Mary's" for Marys, or full stops between capitals.
- Punctuation counts as added unless it's a bare hyphen, or the name's own mark in its own place. A tab
  or a line break counts, and a space after the name's own mark doesn't. So "Acme - Logistics" has some, and
  so has "Acme. Co-founders" for Acme Co., but "Acme. Next" has none for Acme.Next.
- Words with added punctuation hide no shorter name and excuse no shorter detail, and a staff name
  with some stops no swap. So "Priya. Shah" isn't Priya Shah's name.
- A name that's only single letters, with or without "&", "and" or spaces, is found with any two of them
  joined only in capitals. So "IT" is I.T. and "It" isn't, "BandS" is B&S and "bands" isn't, and "AT&T" is
  A.T.&T. and "at&t" isn't.
- A full stop ends a word, so the client SA is found in "U.S.A.". A previous client is swapped there if
  it's registered as S.A., and so is Acme in "Jo@Acme.com".
- No name begins or ends inside a word that ends in n't, in any case, even if another apostrophe follows as
  in "couldn't've". Nor does one begin at a final 's, 'd, 'm, 'll, 're or 've in lower case. So "Don't"
  doesn't have Don, and "we'd link" doesn't have D-Link, but "Don's" has Don.
- In a script without spaces, such as Japanese or Thai, each character is a word, but isn't an initial.
- A name that's split between a heading and its text isn't found.

### Clients and their details
- A new client allows no reuse. That covers its name and case studies, and doesn't forbid cloning its
  proposals. A client needs no permission to be told about itself.
- A name or an alias belongs to one client. A renamed client keeps its former name as an alias.
- A label is words of a to z, with single spaces. A detail's text needs a letter or a digit, though a
  contact or an address doesn't. Labels and texts may repeat.
- A detail joins the former details once it's no longer among the contact, the address and `details`. One
  that comes back is on both lists. A PATCH may also replace `former_details`.

### Swaps
- Only the previous client's names and details are swapped, and those of the clients before it are
  flagged. A clone for the same client swaps none, but fills in blanks outside standard sections.
- Of two details that overlap, the one with more letters and digits wins, and then the first listed,
  current before former.
- A detail that's on the same words as a client's name, or as another client's alias, is swapped or left
  as that name. The previous client's alias goes by the first of its labels that the new client has, and
  otherwise becomes the new client's name.
- Words that fit both a name and its alias are swapped if either has no added punctuation there. But
  "Mark's" is left if Mark is the previous client and Marks is registered too.
- Swaps and blanks don't depend on whether a client is confirmed. So an unconfirmed name keeps a detail
  inside it from being swapped, and the detail is flagged.
- A name or a detail that only overlaps a staff name is left, as Ford Motors is in "Emma Ford Motors".
- A longer number is read as a price is, so the ends of a range are separate numbers.
- A name that ends with % is swapped without it, unless it's an alias that's also a detail. A detail that's
  registered as "15 %" is only swapped as "15%".
- A swap takes the signs that the name begins or ends with, as in (RED) or Acme Inc. It leaves a bracket
  that has no partner in the name, a full stop that ends the sentence, and the apostrophe of "'s".

### Prices
- Only spaces, asterisks or a hyphen may be between a number and its currency, or a colon after the
  currency. A tab, a line break or a bracket parts them.
- Invisible characters don't count, and nor does a mark's form. That covers full-width marks, Arabic
  separators, and a minus sign or a figure dash for a hyphen.
- A blank leaves every lone capital at its end, and any asterisks before them, unless a currency comes
  next. So "£5 M" becomes "£[price] M", but "48 K EUR" and "£5 M £6" lose their capitals. One that's left
  counts as a word, so a contact K. Patel is swapped in "£900 K. Patel".
- A lone capital is no scale if "&" and a letter come straight after it, so "12 M&A deals" has no price.
- A `price` of 0 makes a section one about fees. So does a currency in the previous client's contact, as
  in "Jo Pound", which is swapped all the same. One in any other name, contact or address that the rule
  for fees skips doesn't.
- Under the rule for fees, all of a number's digits count, so 95.50 has four. An apostrophe of any form
  groups thousands, and so does one space before three digits, so "20 950" is one number. The ends of a
  range are separate, so "10-20 days" stays, but they share a scale, so "40-50k" has two blanks.
- That rule judges a number whole if it's only partly in a name or an address, so "1.3M" is blanked even
  if 3M is a client.
- A name may be there by chance if it has added punctuation, or follows digits and a comma or a point. It
  then hides no currency, and keeps its numbers only if it's the previous client's or isn't permitted. So
  a permitted "100 Group 2000" loses its 2000 in "1,100 Group 2000", but not in "1 100 Group 2000".
- The previous client's address is swapped whole even where it reads as an amount, as in "14 Pound Lane"
  or "£5,000 to 140 Mill Road". It's blanked if it isn't swapped, as in a standard section, or if it shares a
  longer number's digits or scale, as in "£1,140 Mill Road", "£1 140 Mill Road" or "Mill Road 140k EUR".

### Flags
- An earlier client's detail isn't flagged where its words are:
  - that client's own name or alias, which is flagged as a name;
  - inside a longer flagged detail, a confirmed client's longer name or alias, or a longer staff name;
  - the same as, or inside, a name, alias or current detail of the proposal's own client, if that's confirmed.
- Details hide no client's name, and put no draft on the list of affected drafts. An unconfirmed client's
  names hide only its own.
- Each way that a detail is written in a text has its own flag, so accepting "falcon" leaves "Falcon". Words
  that fit both a client's name and its alias have one flag.
- Each blank in a text has one flag. `[price]`, `[client contact]` and `[client address]` come first, and
  then the others in the order that they appear.
- A released proposal doesn't show the flags that its partner accepted. Its clones are flagged afresh.
- A name that's an ordinary word, such as Target, blocks every other client's release. There's no
  override, but a partner can register a longer name in its place.
- A clone that was stored before `earlier_client_ids` was recorded has just its previous client there.

### Proposals
- Everyone at the firm can read and clone every proposal, and see its prices and confidential
  sections. "Confidential" only means that a section isn't cloned.
- Every part shows `is_standard`, which is false unless it's given. Only a section can be standard,
  and marking it is an edit like any other.
- A draft has its own copy of each biography and case study, so an edit in the library doesn't reach it
  until it's refreshed. A clone keeps a departed person's biography.
- A withdrawal doesn't change or list proposals that were already released.
- The list of affected drafts spends at most 300 million steps on a draft, which is a second or two. One
  that needs more is on every client's list, even its own client's.
- Comments can be added after a release, and aren't searched for names. What they say is private, but not
  that there are some, since they're numbered across the firm.
- A price is in the firm's one currency, with two decimal places.
- The admin's token is a setting, so no route replaces it. Staff, clients and case studies are never deleted.

### Sizes
- A proposal has up to 100 parts. A client has up to 50 aliases, 50 details and 200 former details.
- A text has up to 50,000 bytes, and a label up to 40 characters. A name, title, heading, address or detail
  has up to 200 characters. A clone that would outgrow these is refused.
