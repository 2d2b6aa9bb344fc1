// Draws whichever form is open.
import ../desk
import ./service_form { ServiceForm }

pub view OpenForm() {
  form = desk.form else return

  match form {
    :new_service => <ServiceForm editing={none} service={none}/>
  }
}
