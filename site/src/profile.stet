// A panelist, as the sides and the officer read about them.
import avatar { Avatar }
import /src/roster { Details }

pub view Profile(details: Details) {
  facts = [details.based_in, details.languages].filter(fact => not fact.is_blank())

  <div class="person">
    <strong>{details.name}</strong>
    if not facts.is_empty() { <small>{facts.join(" · ")}</small> }
    if not details.background.is_blank() { <span>{details.background}</span> }
  </div>
}

// The person whom a screen is about.
pub view FeaturedProfile(details: Details) {
  <div class="featured"><Avatar name={details.name}/><Profile details={details}/></div>
}
