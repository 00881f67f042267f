# Notes

## Rules that must always hold
1. A proposal is never released while its text has another client's name or alias, unless that
   client allows named reuse. Nothing that a consultant registers changes that, and nor does any detail or
   acceptance.
2. A case study is only cloned or released in a version that its client allows.
3. Prices, private comments and confidential sections never travel with a clone, even one for the
   same client. That includes every number that README.md's rule for fees counts as a price, and it
   holds for a standard section too. A blank that leaves a capital still takes every digit.
4. Editing a clone never changes a character of its source, and nothing changes a released proposal.
5. Only a partner releases a proposal, and only the text that they read.
6. When a client withdraws permission, every draft that it affects is on the partners' list, whatever
   else is stored. Each page answers within 20 seconds.
7. Changing straight apostrophes to curly ones, in a text or in a registered name, never changes which
   names and details are flagged or swapped.
8. Someone who has left, been demoted or had their token replaced can't use the access that they lost,
   even in a request whose body was still arriving.
9. No token that a partner made for someone else works once that partner has left or been demoted.
10. No proposal is released with an earlier client's detail, current or former, in its title or
    sections, unless README.md's rules excuse it or the partner accepted its flag. That holds however
    many clones lie between.
11. A clone never writes the new client's name or details into a standard section.
12. Marking a section as standard lifts no flag, and changes nothing in how the other parts are cloned.
13. A swap never changes part of a longer number, of a word that ends in n't, or of a longer staff name.
14. An earlier client's name or detail that's found in a clone's title or sections, and is neither swapped
    nor blanked, is flagged unless README.md's rules excuse it.

## Other rules
**Names**
- A name is matched as whole words, whatever their case, accents, punctuation or invisible characters.
  "&" of any width is "and", and a name also counts with its words run together, as in acmecorp.com.
- A name that's split between a heading and its text isn't matched.
- Initials are found run together in capitals even if they're registered with spaces, as H S B C, or with
  "and" for "&". Joining any two of them needs capitals, so A.T.&T. is found in "AT&T" and not in "at&t".
- In a script without spaces, such as Japanese or Thai, each character is a word, but isn't an initial.
- A word still ends in n't if another apostrophe follows, as in "couldn't've".
- A full stop still ends a word, so the client SA is found in "U.S.A.". A previous client is swapped
  there if it's registered as S.A., and so is Acme in "Jo@Acme.com".
- Words that fit both a client's name and its alias have one flag. They're swapped if either has no
  added punctuation there.
- A name that's an ordinary word, such as Target, blocks every other client's release. There's no
  override, but a partner can register a longer name in its place.
- A name inside a longer one is hidden, so "Acme Logistics" isn't also read as Acme. An unconfirmed
  client's names still hide its own. They also keep a detail from being swapped, which is then flagged.
- A longer name doesn't hide a shorter one if the text has added punctuation to it, as in "Acme.
  Logistics" or "Acme - Logistics". A bare hyphen isn't counted. The name's own punctuation is, if it's
  in another place, so "Acme. Co-founders" isn't just Acme Co. So is a tab or a line break.
- A space after a name's own mark isn't added punctuation, so a permitted Acme.Next hides Acme in "We
  advised Acme. Next, we…".
- A name or an alias belongs to one client. A renamed client keeps its former name as an alias.
- A new client allows no reuse. A client needs no permission to be told about itself.

**Details**
- A pair is taken away only if it's no longer among the contact, the address and `details`. A former
  detail that comes back stays on both lists.
- A contact or an address needn't have a letter or a digit. It still joins the former details.
- Each way that a detail is written in a text has its own flag, so accepting "falcon" leaves "Falcon".
- Whatever has added punctuation excuses no shorter detail, so "Priya. Shah" isn't Priya Shah's name.
- A detail is the same as a name or another detail where both are found on the same words.
- Of two details that overlap in a text, the longer is the one with more letters and digits.
- A detail that's also a client's name or another client's alias is swapped, or left, as that name.
- An alias that's several details is swapped by the first of their labels that the new client has.

**Clones**
- "No reuse" covers a client's name and case studies, and doesn't forbid cloning its proposals.
- Names and details are swapped only in the title and the sections that aren't standard. Biographies
  and case studies are taken afresh from the library, so any tailoring of them stays behind.
- A name isn't swapped if it's in lower case (unless it's registered that way) or has added
  punctuation. It's flagged instead. An ordinary word with a capital can't be told from the name, and
  is swapped.
- A name or a detail that only overlaps a staff name is flagged and isn't swapped, as Ford Motors in "Emma
  Ford Motors". A staff name with added punctuation, such as a line break, stops no swap.
- A name or a detail is flagged and isn't swapped if that would make one word with a part of something
  longer that's left, as 3M would in "Emma Ford3M".
- "Mark's" is flagged and isn't swapped, if Mark is the previous client and Marks is registered too.
- An address is swapped even if it has gained an apostrophe or full stops, or is over several lines.
- A swap takes the signs that the name begins or ends with, as in (RED) or Acme Inc. It leaves a bracket
  that has no partner in the name, a full stop that ends the sentence, and the apostrophe of "'s".
- Only the previous client's details are swapped. Those of the clients before it are flagged.
- Nothing is swapped inside a blank, so a detail such as "office" leaves `[client office]` whole.
- A number beside a currency's sign, or a common currency's code or name, becomes `[price]` in the
  title and the sections. Only spaces, asterisks or a hyphen may be between them, or a colon after the
  currency. A tab, a line break or a bracket parts them.
- A blank leaves every lone capital at its end, as in "£900 M K Patel", and any asterisks before them.
  A currency that comes next may be the next amount's, so "£5 M £6" loses its M. A capital that's left
  counts as a word, so a contact K. Patel is swapped in "£900 K. Patel".
- An address is inside a longer number if its first or last word shares a number's digits or scale,
  as in "£1,140 Mill Road", "£1 140 Mill Road" or "Mill Road 140k EUR". The end of a range isn't.
- An address that reads as an amount is blanked if another detail or a staff name stops its swap, or if
  it's in a standard section.
- In a price, invisible characters don't count, and nor does a mark's form. That covers full-width
  marks, Arabic separators, and a minus sign or a figure dash for a hyphen.
- Under the rule for fees, the ends of a range are separate numbers, so "10-20 days" stays. They share
  a scale at the end, so "40-50k" has two blanks. One space before three digits groups thousands, so
  "20 950" is one number. So does an apostrophe of any form. A price of 0 is a price.
- A currency in the previous client's contact counts, so "Jo Pound" makes a section one about fees.
  The contact is still swapped.
- "Studio | 360" is read as the client Studio 360 where that would be flagged. Where the name is
  permitted, it's taken for a price.
- A name that ends with % is still swapped without it, unless it's an alias that's also a detail. A detail
  that's registered as "15 %" is only swapped as "15%".
- A clone for the same client swaps no names, and still drops prices and confidential sections.
- A departed person's biography is kept, and flagged. Departed staff don't block a release.

**Proposals**
- Everyone at the firm can read and clone every proposal, and see its prices and confidential
  sections. "Confidential" only means that a section isn't cloned.
- A draft that's too costly to check is on every client's list, even its own client's.
- A withdrawal doesn't change or list proposals that were already released.
- A released proposal doesn't show the flags that its partner accepted.
- Comments can be added after a release. They aren't part of the text, so they aren't searched for
  names.
- What a comment says is private, but not that there are comments: they're numbered across the firm.
- A price is in the firm's one currency, with two decimal places.
- The admin's token is a setting, so no route replaces it.
- Someone who leaves loses their token. Staff, clients and case studies are never deleted.

**Sizes**
- A proposal has up to 100 parts, and a client up to 50 aliases. A text has up to 50,000 bytes, and a
  name, title, heading or address up to 200 characters. A clone that would outgrow these is refused.
