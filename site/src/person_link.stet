import avatar { Avatar }

// The start of a list's row about someone. `children` go under their name.
pub view PersonHeading(name: Str, children: view()) {
  <Avatar name={name}/>
  <div class="person">
    <span class="name">{name}</span>
    <small>children()</small>
  </div>
}
