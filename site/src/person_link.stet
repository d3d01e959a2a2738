import avatar { Avatar }

pub view PersonLink(id: Str, name: Str) { <a class="name" href="/people/{id}">{name}</a> }

// The start of a list's row about someone. `children` go under their name.
pub view PersonHeading(id: Str, name: Str, children: view()) {
  <Avatar name={name}/>
  <div class="person">
    <PersonLink id={id} name={name}/>
    <small>children()</small>
  </div>
}
