// A clerk gives an applicant a token, with which they read their own checklist.
import json { Json }
import time { Date }
import server/db { Tx }
import server/http
import server/verbs { Verbs }
import ./access { Applicant, Clerk }
import ./checklist { Checklist }
import ./dossiers
import ./matches
import ./places

pub fn add_routes(edit router: http.Router<Text>) {
  router.change("POST /applications/:id/token", replace_token, key: :ignored)
  router.query("GET /checklist", show_checklist)
}

fn replace_token(clerk: Clerk, edit tx: Tx, id: Int) -> http.Response {
  dossier = dossiers.load(edit tx, clerk.reader, id)
  token = access.replace_applicant_token(edit tx, clerk, dossier.id, dossier.form_ids())
  http.json_with_token(201, "token", token)
}

// This leaves out their personal details, in case the token is lost.
data OwnChecklist is Json { id: Int, applied_on: Date, city: Text, checklist: Checklist }

fn show_checklist(applicant: Applicant, edit tx: Tx) -> OwnChecklist {
  // It's the checklist of the application that their token names, with every unresolved rejection.
  claim before dossiers.load(_, _, id) { id == applicant.application_id }
  claim if succeeds {
    any dossiers.load(_, _, _) returned own {
      result.id == own.id
        and result.applied_on == own.applied_on
        and result.checklist.rejections == own.application.rejections
        and any matches.is_held(_, _, held_id) returned held {
          held_id == own.id
            and places.checklist_for(_, own.application, held) returned result.checklist
        }
    }
  }

  dossier = dossiers.load(edit tx, applicant.reader, applicant.application_id)
  applied = dossier.application
  is_held = matches.is_held(edit tx, applicant.reader, dossier.id)
  OwnChecklist {
    id: dossier.id,
    applied_on: dossier.applied_on,
    city: applied.facts.city,
    checklist: places.checklist_for(edit tx, applied, is_held),
  }
}
