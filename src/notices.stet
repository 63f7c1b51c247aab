// Mails the maker's case desk about each flag. A flag's own row says whether that's been done, so
// no flag can be saved without its notice.
import settings
import smtp
import sql { Row }
import server/db { Tx }
import server/jobs
import server/jobs_sql
import server/mail
import ./access
import ./totals { Crossing }

pub data Addresses { sender: smtp.Mailbox, case_desk: smtp.Mailbox }

pub fn addresses_from_settings() -> Addresses {
  Addresses { sender: mailbox("MAIL_FROM"), case_desk: mailbox("CASE_DESK") }
}

fn mailbox(setting: Literal) -> smtp.Mailbox {
  text = settings.text(setting) else fail settings.invalid(setting, "is required")
  address = smtp.Address.parse(text) else fail settings.invalid(setting, "must be an email address")
  smtp.Mailbox { name: "", address }
}

pub fn relay_from_settings() -> mail.Relay {
  relay = mail.relay("SMTP")
  if settings.secret("SMTP_LOGIN") is none {
    relay
  } else {
    relay.with_login_from_env("SMTP_LOGIN")
  }
}

data Notice is Row { id: Int, vin: Text, crossing: Crossing, raised_at: Moment, mail_key: Text? }

// Returns the key from which a mail's Message-ID is made. That's the flag's random `mail_key`. The
// job's key wouldn't do, because it comes from the flag's id, and ids are given out again after a
// restore.
//
// A flag that was saved before that column existed has no `mail_key`. Its mail may already have
// been tried with the job's key, so it keeps that one.
fn mail_key(job: jobs.Job<Notice>) -> Text { job.value.mail_key else job.idempotency_key }

// Runs until the server stops. A mail is tried until the relay accepts it.
pub fn send_all(relay: mail.Relay, addresses: Addresses) {
  jobs_sql.run_due(
    "notices",
    () => access.flags_to_notify().where("notified_at is null"),
    none,
    once_per: "id",
    begin,
    job => jobs.require_sent(
      mail.try_send_smtp(relay, mail_key(job), job.value.to_mail(addresses))
    ),
    mark_sent,
    jobs.Options { give_up: :not_ever },
    pace: :one_peer,
  )
}

// A try that was cut short is made again, since a second copy is better than none.
fn begin(edit _tx: Tx, notice: Notice, _was_cut_short: Bool) -> Notice? { notice }

fn mark_sent(edit tx: Tx, found: Notice?, _: ()) {
  notice = found else panic("a flag is never deleted")
  tx.must_change("update {access.flags_to_notify()} set notified_at = now() where id = {notice.id}")
}

fn Notice.to_mail(self, addresses: Addresses) -> smtp.Mail {
  counted = match @crossing.rule {
    :attempts => "Repair attempts for one defect"
    :days_out_of_service => "Days out of service"
  }

  out = if @crossing.date_out is some(date_out) {
    "Out: {date_out}"
  } else {
    "The vehicle is still in the shop."
  }

  smtp.Mail {
    sender: addresses.sender,
    to: [addresses.case_desk],
    subject: "Vehicle {@vin} is flagged for buyback",
    text: """
      Vehicle {@vin} was flagged for buyback at {@raised_at} (flag {@id}).

      {counted}: {@crossing.total}, against a threshold of {@crossing.threshold}.

      The visit that crossed the line was visit {@crossing.visit_id}.
      Defect: {@crossing.defect}
      In: {@crossing.date_in}
      {out}
      """,
  }
}
