// The page. Each screen is a view with an address. To add one, write it in a file of its own and
// import that file here.
import calls { CallError }
import site
import widgets/dialog
import ../../src/proposals
import ../../src/roll
import ./layout { Layout }
import ./account_screen
import ./application_panel { ApplicationPanel }
import ./brokers_screen
import ./complaints_screen
import ./filing_screen
import ./letter_screen
import ./match_screen
import ./matches_screen
import ./people_screen
import ./reset_screens
import ./warnings_screen
import ./welcome { Welcome }

// The browser draws every screen, so that dates and rupees are written as they are in India.
const config = site.Config { render: :in_browser }

// A tap can land on a button that has only just moved there. So no screen enrols anyone, or signs
// for them, unless it has asked and been told yes.
claim before Server.roll.enrol(_) { dialog.confirm returned true }
claim before Server.proposals.sign(_) { dialog.confirm returned true }

// This takes a screen's place if there's no such address, or if a query that the screen awaits is
// refused.
view ErrorPage(error: CallError) at else in Layout {
  // If a session has just ended, the layout is already offering a sign-in.
  if error.kind is :signed_out and not Server.session_ended {
    <Welcome/>
  } else if error.code == "not_on_roll" {
    <ApplicationPanel/>
  } else {
    <div class="empty">
      <h1>{error.message}</h1>
      <a href="/">"Go to the warnings"</a>
    </div>
  }
}
