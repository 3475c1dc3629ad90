// A housemate's number, for a card or a page whose people have none of their own.
import ./book { Person }
import ./housemates
import ./state

pub view HousemateNumber(people: [Person]) {
  housemate = housemates.to_try(people, state.review.friends) else return
  phone = housemate.details.phone

  <span class="housemate-number">
    "Try {housemate.details.name}, who lives there: " <a href="tel:{phone}">{phone}</a>
  </span>
}
