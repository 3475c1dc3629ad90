// Beside the list, the people who might be wondered about, and why they aren't on it.
import icons { Icon }
import ./friend { Friend }
import ./friend_screen { FriendLink }
import ./state
import ./words

pub view Others() {
  friends = state.review.friends

  <aside class="others" aria-label="Other friends">
    <Group
      title="Welcome back"
      icon={icons.door_open}
      friends={friends.filter(it => it.has_just_returned())}
    />
    <Group
      title="Recently called"
      icon={icons.phone}
      friends={friends.filter(it => it.standing == :called)}
    />
    <Group
      title="Away, as expected"
      icon={icons.bird}
      friends={friends.filter(it => it.standing is :traveling | :in_season)}
    />
    <Group
      title="Still learning their rhythm"
      icon={icons.sprout}
      friends={friends.filter(it => it.standing == :learning)}
    />
  </aside>
}

// In a new book everyone is still being learned, so a group shows only its first few.
const most_shown = 6

view Group(title: Str, icon: icons.Drawing, friends: [Friend]) {
  if friends.is_empty() { return }

  <section>
    <h2><Icon name={icon}/>{title}</h2>
    <ul>
      for friend in friends[..min(most_shown, friends.size)] key friend.person.id {
        <li>
          <FriendLink person={friend.person}/>
          <small>{words.why_not_listed(friend, state.today)}</small>
        </li>
      }
    </ul>
    if friends.size > most_shown { <p class="hint">"And {friends.size - most_shown} more"</p> }
  </section>
}
