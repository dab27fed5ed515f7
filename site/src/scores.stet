// Small pieces that the boards share.
import avatar { Avatar }
import icons { Icon }

pub view Place(place: Int) {
  <span class="place" class.gold={place == 1} class.silver={place == 2} class.bronze={place == 3}>
    "{place}"
  </span>
}

pub view Placed(place: Int, name: Str, is_you: Bool) {
  <span class="person">
    <Place place={place}/>
    <Avatar name={name}/>
    <span class="name">{name}</span>
    if is_you { <span class="badge primary">"You"</span> }
  </span>
}

pub view Stars(stars: Int) {
  <span class="stars">"{stars}"<Icon name={icons.star} class="star lit"/></span>
}

pub view StarRow(stars: Int) {
  <span class="stars" aria-hidden="true">
    for count in 1..=10 {
      <Icon name={icons.star} class="star" class.lit={count <= stars}/>
    }
  </span>
}
