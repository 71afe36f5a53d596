// How the team's screens word and mark the things that they all show.
import icons { Icon }
import locale
import ../../src/bundle { ChangeKind, Status }
import ../../src/schedule { Named }

// Gives "Fri, Mar 5, 2027, 9:00 AM", in the reader's time zone.
pub fn when(moment: Moment) -> Text {
  "{locale.moment_date(moment, :short_weekday)}, {locale.date_time(moment)}"
}

pub view BundleLink(bundle: Named) { <a href="/studio/bundles/{bundle.id}">{bundle.name}</a> }

pub table status_label(status: Status) -> Str {
  :draft     => "Draft"
  :ready     => "Ready"
  :scheduled => "Scheduled"
  :released  => "Released"
}

pub view StatusBadge(status: Status) {
  <span
    class="badge"
    class.warning={status is :ready}
    class.primary={status is :scheduled}
    class.success={status is :released}
  >
    {status_label(status)}
  </span>
}

pub table kind_label(kind: ChangeKind) -> Str {
  :addition => "New page"
  :rewrite  => "Edit"
  :removal  => "Removal"
}

pub view KindIcon(kind: ChangeKind) {
  <span class="kind kind-{kind.name}" role="img" aria-label={kind_label(kind)}>
    match kind {
      :addition => <Icon name={icons.plus}/>
      :rewrite => <Icon name={icons.pencil}/>
      :removal => <Icon name={icons.minus}/>
    }
  </span>
}
