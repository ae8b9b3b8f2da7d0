// The first screen has the cases in which the user is a party or a panelist, and for an officer,
// the docket.
import icons { Icon }
import /src/account
import /src/docket
import /src/panel { Standing }
import ./deadlines { Deadline }
import ./docket_table { DocketTable, StageBadge }
import ./layout { Shell }
import ./sides { versus }

view HomeScreen() at "/" in Shell {
  live me = await Server.account.me()
  live own_cases = await Server.docket.mine()
  live briefs = await Server.panel.mine()
  live in_order = @own_cases.sorted_by(case => (not case.is_your_move, case.stage is :closed))

  <title>"Cases"</title>
  <main class="flow">
    <header>
      <h1>
        if @me.is_officer { "The docket" } else { "Your cases" }
      </h1>
      <a class="button" class.primary={not @me.is_officer} href="/file">"File a complaint"</a>
    </header>
    if @me.is_officer {
      <DocketTable/>
    } else if @own_cases.is_empty() and @briefs.is_empty() {
      <div class="empty">
        <Icon name={icons.folder_open}/>
        <h2>"You have no cases"</h2>
        <p>"If a domain name misuses your trademark, file a complaint."</p>
        <p>"A complaint that's served on {@me.email} will appear here too."</p>
      </div>
    }
    if not @briefs.is_empty() {
      <h2>"Your requests and appointments"</h2>
      <ul class="cases">
        for brief in @briefs.sorted_by(it => (not it.is_your_move, it.standing is :closed)) {
          <CaseCard
            href="/panel/{brief.id}"
            domain={brief.domain}
            caption={brief.reference}
            sides={versus(brief.complainant, brief.holder)}
            due={brief.due}
            is_yours={brief.is_your_move}
          >
            <span class="badge" class.primary={brief.is_your_move}>{label_of(brief.standing)}</span>
          </CaseCard>
        }
      </ul>
    }
    if not @own_cases.is_empty() and (@me.is_officer or not @briefs.is_empty()) {
      <h2>"Cases in which you're a party"</h2>
    }
    <ul class="cases">
      for case in @in_order {
        <CaseCard
          href="/cases/{case.id}"
          domain={case.domain}
          caption="{case.reference}: you're the {case.place.name}"
          sides={versus(case.complainant, case.holder)}
          due={case.due}
          is_yours={case.is_your_move}
        >
          <StageBadge case={case}/>
        </CaseCard>
      }
    </ul>
  </main>
}

table label_of(standing: Standing) -> Str {
  :asked    => "Accept or decline"
  :accepted => "Waiting to be confirmed"
  :sitting  => "Decide the case"
  :closed   => "Closed"
}

// `children` is the badge that says where the case stands.
view CaseCard(
  href: Href,
  domain: Str,
  caption: Str,
  sides: Str,
  due: Moment?,
  is_yours: Bool,
  children: view(),
) {
  <li class="card" class.yours={is_yours}>
    <h2><a href={href}>{domain}</a></h2>
    <p class="muted">{caption}</p>
    <p>{sides}</p>
    <p>children()</p>
    if due is some(at) { <p>"Due " <Deadline at={at}/></p> }
  </li>
}
