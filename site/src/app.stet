// A field form that follows a high gas reading along a landfill's boundary until its extent is
// known.
import ./explainer { Explainer }
import ./field_form { FieldForm }
import ./landfill { site_name }

view Page() {
  <div class="page light">
    <header class="masthead">
      <p class="title">"Gas Probe Round " <small>"{site_name} closed landfill"</small></p>
    </header>
    <main>
      <FieldForm/>
      <Explainer/>
    </main>
  </div>
}
