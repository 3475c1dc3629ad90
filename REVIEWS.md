# Reviews

Since these were written, the first review's bugs 4 and 5 and both of the second's have been fixed, and the second's question 1 has been answered: replacing now counts what it would erase. The rest still stand.

## January 9, 2027, of commit 4c81b7c

### What was tried

All of it was done on the released site, in Chromium, on that day.

- 150 generated books, against a separate model written from README.md. They had canceled, unfinished and unrecorded Sundays, trips, requests, and calls at the edge of each rest. Who is listed, the caller and the housemate's number all agreed. They were too short to have seasons, which were tried by hand, over three to ten years.
- Ties between names with accents, capitals and punctuation, odd phone numbers and addresses, two-digit years, Back with a form open, double clicks, and two Undos at once.
- Copies that were cut short, empty or edited, a full browser, and saved books that can't be read.
- Two devices, with requests, removals, moves, a wrong clock and a late copy.
- 500 people, five years and 2,000 calls. Each screen opened in under a second.

### Bugs, worst first

**1. A friend who comes for the same seven weeks each year is listed for their usual absence.**
- Input: five years of finished Sundays. Sue came every Sunday from January 10 through February 28 in each of 2022 to 2026, and on no others. Today is January 9, 2027, the day before she's due.
- Right: she's away for the season, and isn't listed. SPEC.md notices an absence "only when it is unusual for that person". README.md says that the weeks two long spells share make a season, whose absences don't count, and gives no longest season.
- Seen: she has a card, which says that she's away "from about March to December", and "has missed 3 meetings since, outside their season away". If she stays through March each year, she isn't listed.

**2. A second book that can't be read goes out of reach after one tick.**
- Input: cut the last five characters off the saved book, "First", and reload. Open a copy, "Second", in its place, and leave the notice about First alone. Cut Second short in the same way, reload, and tick someone in the sample.
- Right: both can be downloaded. README.md says that a book that can't be read is offered "until it's erased on purpose".
- Seen: before the tick, "Download what was saved" gives Second. After it, it gives only First. After "Erase it" the notice goes, and Second is never offered, though its names and notes are still in the browser's storage.

**3. Once a large book can't be read, nothing can be saved again.**
- Input: a book of 500 people and five years, which takes 2.8 MB, as in README.md. Cut its saved text short, reload, download it, and replace the sample with a sound copy.
- Right: the copy opens and is kept, as README.md says of a mended file. Failing that, the page lets the unreadable one be erased to make room.
- Seen: it says both "The copy is open." and "Your changes couldn't be saved on this device.", and a reload shows the sample again. Starting a new book fails in the same way, and there's no "Erase it", so the page has no way out. At 2.4 MB the copy is kept.

**4. A double click on one trip's × removes two trips.**
- Input: Gil came weekly until November 29. He has travel from December 1 to January 5, and from March 1 to 9. On his page, double-click the × of the March trip.
- Right: only March's goes, just as a double click on a call's × removes only that call.
- Seen: both go, and he's listed for five Sundays of announced travel. There are two notices with Undo, but neither says which trip it's for.

**5. A shared card garbles or confuses some names.**
- Input: households in which both are missed: Maria de la Cruz and José de la Cruz; Ann van Dyke and Tom van Dyke; and John Smith Sr. and John Smith Jr., each with his own number.
- Right: "Maria and José de la Cruz", or both names whole. Each reason and number says whose it is.
- Seen: the headings are "Maria de la and José de la Cruz" and "Ann van and Tom van Dyke". On the Smiths' card, both reasons and their numbers are labeled just "John:". Mary Ann and Mary Beth Reed are both "Mary:".

### For the owner to decide

Each of these was seen. README.md allows it or says nothing of it, but it could hurt someone.

1. **Adding someone again loses their request, with no warning.** Gil asks for no contact, and the book is replaced by a copy from before he was added. The dialog warns then, and the book still remembers his request and his name. But if he's later added by hand, the form says nothing, and he can be listed. The same happens if he's removed and added again. Should the form warn, at least where the name is remembered?
2. **The number of someone who asked for no contact can still be offered.** Ann asks, and she and Ben both have 555-0101. Gil's card and page say "Try Ben Hartman, who lives there: 555-0101". One number for a whole home is common, by the ticket. Should that number be passed over?
3. **Two keepers who both note that a couple live together split them.** One device moves Ann in with Gil, and the other moves Gil in with Ann. Each then has one card for them. After an exchange, both have them living apart, on two cards, and the dialog says only "1 friend to change". Should they stay together?
4. **A move can take a missed friend off the list, though nobody called their home.** Record a talk with Ann, who lives alone, and then move her in with Gil, who is listed. He's "Recently called" for six weeks. Should a call rest only those who lived there at the time?
5. **A late copy deletes someone who was kept, unless they're kept again.** Both devices keep Gil after a removal. Combining a copy from before that offers to keep him, but the box starts empty, so just pressing Combine erases him and his 15 Sundays. Should a keeping be remembered?
6. **An asker who was renamed in an older book is listed after combining.** This book has Gil Hart's request, and a copy from before identities has him as Gil Hartman. Combining adds him as a second person, and lists him. The dialog's warning about his request is only under "If you replace the book". Should combining warn too?
7. **A device whose clock is ahead undoes a later correction.** With one an hour ahead, its number for Ann replaced the newer one, and was offered on Gil's card. The dialog said only "1 friend to change". Should it say what will change?
8. **A newcomer with two long gaps can be gone for over a year unnoticed.** With two gaps of 30 meetings among seven visits, it takes 63 absences. Someone who came just twice is never listed. Is that still acceptable?

## January 9, 2027, a second review, of commit 33326be

The code hasn't changed since the review above, so its bugs and questions still stand. This one looked elsewhere.

### What was tried

All of it was done on the released site, in Chromium. Today is January 9, 2027, unless another day is given.

- 144 generated friends who come every first, second or fourth Sunday, and are away for 7 to 22 weeks each winter, give or take a week at each end. Each was followed week by week through a sixth winter. Sixteen were listed, none of them weekly (bug 2).
- Names typed in different ways, in the form, the sheet's search and combining. Two devices that make the same change, or answer the same question, at once.
- Books begun in builds from before identities and before combining, with the old tab left open. Both opened whole. The old tab's save was refused, with a notice, so it didn't drop the times of changes, as README.md says it would.
- Two tabs ticking in turn, a frozen tab, and killing the browser just after a tick, a request and a removal. Nothing was lost. A removed or erased name was gone from all of the browser's storage.
- Three time zones, four languages, a tab left open into Sunday, going offline, and a screen 320 pixels wide.
- With 500 people and five years, a tick took under 0.1 seconds, and each step of combining under one.

### Bugs, worst first

**1. Someone who asked for no contact is listed if two devices type the apostrophe in their name differently.**
- Input: two devices share a book, and each adds the same newcomer. One types `Pat O'Brien`, and notes her request. The other types `Pat O’Brien`, with the curly apostrophe that an iPhone puts in by itself, and ticks her on November 8, 15, 22 and 29. The five Sundays since are finished. Combine the second's copy on the first.
- Right: the dialog asks whether they're one person, and after a yes she isn't listed. That's what happens when the apostrophes match. README.md says that no two people may have one name, and SPEC.md that an asker is never suggested.
- Seen: it asks nothing, and says "1 friend to add". Friends then has Pat O'Brien twice, as "Asked for no contact" and as "Missed", and she has a card with a caller. The dialog's only warning is under "If you replace the book", and says that the copy "has nobody by that name".
- On one device, too, searching the sheet for `O'Brien` doesn't find `O’Brien`, and the form then adds her again. It also adds a second Ann Reed if the name is pasted with a no-break space.

**2. A monthly friend who is away every winter is listed for that winter.**
- Input: every Sunday from March 6, 2022 is finished. Mo came on the first Sunday of each month from March to December, and never in January or February. Today is February 22, 2027, in her fifth such winter.
- Right: she's away for the season. SPEC.md names both "monthly" and "away every winter" as rhythms to learn. By README.md, long spells that share six weeks make a season, which is forgotten only once they have come during it. She has missed at least twelve Sundays running each winter, and has never come in one.
- Seen: she has a card, "Usually comes about once a month. Last with us on December 6, and has missed 11 meetings since." Yet the same book as it stood on February 24, 2025, and on February 23, 2026, says "Away every winter, from about December to February".
- Someone who comes every fourth Sunday, and misses the same eleven Sundays each year from November to mid-January, was listed in each of January 2025, 2026 and 2027. A weekly friend who missed those same eleven was given a season. Someone who comes every other week, and misses the same seven, is listed too.

### For the owner to decide

Each of these was seen. README.md allows it or says nothing of it, but it could hurt someone.

1. **Replacing doesn't say what it will erase.** With a copy that's 20 Sundays old, the dialog says "There’s nothing new in this copy" of combining, and that the copy "takes the place of all that’s here". One click on Replace, which is beside Combine, erases those Sundays, with no Undo. Should it count what would go, as combining does?
2. **A tab that's left open can put today's ticks on last Sunday.** On Attendance, press Earlier and then Later, and leave it until next Sunday. It stays on January 3, as its heading says, and a tick changes that finished sheet. A tab whose arrows weren't pressed moves on to January 10. Should both?
3. **Two keepers who both note the same move can split a household.** Each moves Gil out to live alone. The one who did so first also adds Eve as living with him. After combining, Gil and Eve live apart, and the dialog said only "1 friend to change". README.md's limit on moves covers this, but here the keepers didn't disagree. Should Eve stay with him?
4. **One person under two names can't be made one after combining.** One device adds Bob Lee, who asks for no contact, and the other adds him as Robert Lee. Combining keeps both, and renaming one to the other is refused. Should a friend's page offer to join two records?
5. **A committee member who left years ago can be the caller.** One who came twice, five years ago, is "Still learning". They were chosen over Cora, who comes every week, since they had made fewer calls. Should a caller have come lately?
6. **Calls aren't always shared out.** Cora has been in touch with four of five listed households, and Dan, who has made five calls to others, with none. She's given the fifth too, if it's first on the list. And where each has one card, recording Cora's call moves Dan's card to her, so both may ring that friend, or neither. Should sharing count the whole list, and hold still?
7. **A call from before anything was missed hides the absence that follows.** Gil came weekly until November 29, and Cora spoke with him on November 30. He has missed five meetings since, and is "Off the list until January 11". README.md says that a call "covers only the absence during which it was made". Should that begin at the first missed Sunday?
8. **A regular absence that's too short for a season is listed however often it recurs.** Someone who has come nine Sundays and missed four, over and over for five years, is still listed for those four. Is announcing each as travel enough?
9. **A request is dropped if its maker is removed while the call is being written down.** Tick "asked not to be contacted again" in Gil's call, remove him in another tab, and save. If he's later brought back from a copy, he's listed. Should it be remembered?
10. **A removal can leave a finished sheet with no ticks.** Remove the only person who was ticked on three Sundays. The sheets stay finished, with "0 present", and count against everyone. Combining the book with its own copy then says "3 Sundays to delete", and empties the list. Should the removal reopen them, as unticking does?
