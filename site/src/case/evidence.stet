// The files that the two sides have put in.
import icons { Icon }
import locale
import uploads
import widgets/dialog
import /src/cases { CaseFile }
import /src/exhibits

action attach(case_id: Text, file: File) {
  overlap if running

  _ = await uploads.send(file, () => await Server.exhibits.add(case_id, file), group: case_id)
}

pub view Evidence(case: CaseFile) {
  <div class="stack">
    <ExhibitList case_id={case.id}/>
    if case.stage is :closed or not case.place.is_party() { return }
    if case.place is :holder and case.response is none {
      <p class="muted">"You can add evidence once you've sent your response."</p>
    } else {
      <Attacher case_id={case.id}/>
    }
  </div>
}

pub view ExhibitList(case_id: Text) {
  live files = Server.exhibits.list(case_id)

  listed = @files else return

  if listed.is_empty() { <p class="muted">"Neither side has put in any evidence."</p> }
  <ul class="list evidence">
    for exhibit in listed {
      <li>
        <Icon name={icons.paperclip}/>
        <div>
          <a href="/exhibits/{case_id}/{exhibit.id}" target="_blank" rel="external">
            {exhibit.name}
          </a>
          <small>"From the {exhibit.side.name}, {locale.moment_date(exhibit.added_at)}"</small>
        </div>
      </li>
    }
  </ul>
}

view Attacher(case_id: Str) {
  fn add(files: List<File>) {
    question = "Add {files.size.with_noun("file", "files")} to the case?"
    detail = "The other side can open evidence, and it can't be taken back."
    if await dialog.confirm(question, detail, accept: "Add") {
      for file in files { attach(case_id, file) }
    }
  }

  <uploads.DropZone class="empty" on.files={await add(value)}>
    <p>"Drop a trademark certificate, a screenshot or a letter here, of up to 10 MB."</p>
    <uploads.FileButton on.files={await add(value)}>"Choose files"</uploads.FileButton>
    <uploads.UploadList group={case_id}/>
  </uploads.DropZone>
}
