// The book's rules, in the words of someone explaining them to a new committee member.

pub view Explanation() {
  <section class="explanation">
    <h2>"How it decides"</h2>
    <dl>
      <Point title="What counts as an absence">
        "Only a Sunday whose sheet was finished without them. Canceled meetings, unrecorded or unfinished Sundays, and announced travel never count."
      </Point>
      <Point title="What’s unusual">
        "After three visits, the book knows how long someone usually leaves between them. They’re missed once their turn has gone by twice, and one meeting more. That’s three meetings for a friend who comes every week, and nine for one who comes every fourth."
      </Point>
      <Point title="One long absence">
        "While someone has fewer than eight gaps between visits, their longest is set aside if it’s at least twice their next longest, plus three meetings. Only that one is. So two long gaps among a few visits still make the book slow to notice, and a newcomer may be suggested early."
      </Point>
      <Point title="Seasons away">
        "A long spell away at the same time in two years running becomes a season, with two weeks’ grace at each end, if they came at least three times between the two. So three visits within one long lapse can still make a season. Until the book has seen both years, enter it as travel."
      </Point>
      <Point title="Who might call">
        "The committee member who was last in touch with the household, unless they live there, or are away or missed themselves. Other calls are shared out."
      </Point>
      <Point title="After a call">
        "The household is left in peace for six weeks after a talk or a visit, three after a card, and one after a message. If they’re still away, they then come back at the end of the list."
      </Point>
      <Point title="Being left alone">
        "Anyone who has asked not to be contacted is never suggested, however long they have been away. The list is only a suggestion, and you know these friends better than it does."
      </Point>
    </dl>
  </section>
}

view Point(title: Str, children: view()) { <div><dt>{title}</dt><dd>children()</dd></div> }
