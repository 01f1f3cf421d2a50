// Starts the server, which embeds the built page. Its settings are HOST, PORT, HOSTS, DATA,
// STET_BEHIND_PROXY, ADMIN_EMAIL, ADMIN_PASSWORD and those in mail_settings.stet.

import cores
import settings
import system
import server/backend
import server/built_page
import server/compression
import server/config
import server/earlier_pages
import server/http
import server/jobs
import server/mail
import server/members
import server/password_reset
import server/private_rows
import server/saved_state
import ./access
import ./account_mail
import ./careers
import ./mail_queue
import ./mailing
import ./people
import ./reset
import ./routes
import ./state { database }

// Nothing calls these, which hold only claims. They're imported so that they're proved.
import ./claims/answers
import ./claims/new_careers
import ./claims/releases
import ./claims/secrecy

// Only these functions can look inside a private row.
claim never uses private_rows.read_as except [
  access.own_offer,
  access.saved_career,
  access.story_of,
  access.after_move,
  access.note,
  access.finished_careers,
  state.State.rules,
  state.State.invariants,
]

// A client's yes or no gives away something of their needs. So only the mutation that saves an
// answer can ask for one, and no query can try a counter out without its being counted.
claim never uses access.after_move except [careers.answer]

// With a second account, a trainee could read ahead. These are the library's ways to add one. The
// only two that are used take a mentor or an admin, or the settings that the server starts with.
claim never uses password_reset.invite except [people.add_invitee]
claim never uses members.add_admin_from_env_with except [people.add_first_admin]
claim never uses password_reset.invite_by_hand
claim never uses backend.sign_up
claim never uses backend.sign_up_with_code
claim never uses members.add_account
claim never uses members.add_admin_from_env
claim never uses members.sign_up
claim never uses members.sign_up_and_log_in
claim never uses members.sign_up_by_name
claim never uses members.sign_up_as_guest
claim never uses members.sign_up_with_identity

// Apart from the links to choose a password, only a release that asks for mail can queue any.
claim never uses mail_queue.add except [mailing.MailedRelease.save]
claim never uses jobs.Queue.add except [mail_queue.add, people.add_invitee, reset.send_link]
claim never uses mail.try_send_smtp except [mail_queue.send, account_mail.send_links]

fn main() {
  system.private_file_modes()  // so that this machine's other users can't read what it saves
  host = settings.host("HOST") else "127.0.0.1"
  port = settings.port("PORT") else 8080
  routes.config().validate(host)  // so that a bad setting stops it before it upgrades the data
  var page = built_page.load()
  with saved_state.Store = database.open(state.store_options) {
    // After a deploy, a returning visitor then downloads only what has changed in the scripts.
    earlier_pages.remember(edit page, database.upload_folder().path)
    people.add_first_admin()

    // Up to four cores serve requests. They share what's provided above, and each has its own
    // copy of anything that's created inside this call (stet doc SERVICE.cores).
    cores.each(config.core_count(port), _ => {
      http.serve(
        host,
        port,
        routes.config(),
        routes.identify,
        backend.error_response,
        store: database.upkeep(),
        router => {
          routes.add(edit router)

          router.public_page("GET /*", page)
          router.health("/healthz", () => true)
        },
        order: compression.Gzipped(),
      )
    })
  }
}
