// A row of any of the panel's checklists.
import icons { Drawing, Icon }

// `standing` is the small print at its end, which says how things stand.
pub view ChecklistRow(icon: Drawing, is_met: Bool, standing: Text?, children: view()) {
  <li class.met={is_met}>
    <Icon name={icon}/><span>children()</span>
    if standing is some(words) { " "<small>{words}</small> }
  </li>
}
