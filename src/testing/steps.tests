// What people do to a scene's study, and read from it, by calling the server. A name that ends in
// "ing" only makes the call, so a test can choose who sends it and when.
import calls { Edit, ExportCall, Seen, Upload }
import codec
import server/scenarios { TestClient }
import ../../share/prices { Prices }
import ../../share/segment_terms { Segment, SegmentName }
import ../../share/study_terms { StudyDetails, max_picture_bytes }
import ../answers
import ../links
import ../panel { Tester }
import ../people
import ../segments
import ../stages { Questions }
import ../studies { StudySummary }
import ./accounts { id_of, invited }

// A study, with the `producer` who started it. `caves` and `cloaks` are its first two add-ons' ids.
pub data Scene { producer: TestClient, id: Text, caves: Text, cloaks: Text }

pub fn Scene.summary(self) -> StudySummary { @producer.send(Server.studies.get(@id)) }

pub fn opening(scene: Scene) -> ExportCall<()> {
  study = scene.summary()
  Server.stages.open(scene.id, Seen.of(Questions {
    add_ons: study.add_ons,
    currency: study.details.currency,
  }))
}

pub fn Scene.open(self) { @producer.send(opening(self)) }
pub fn Scene.close(self) { @producer.send(Server.stages.close(@id)) }

pub fn Scene.set_details(self, details: StudyDetails) {
  _ = @producer.send(Server.studies.update(@id, Edit.of(@summary().details, details)))
}

// The study that its producer gets from "Copy to a new draft".
pub fn duplicated(scene: Scene) -> Scene {
  Scene { ..scene, id: scene.producer.send(Server.studies.duplicate(scene.id)) }
}

pub fn one_pixel() -> Upload<max_picture_bytes> {
  png = "iVBORw0KGgoAAAANSUhEUgAAAAEAAAABCAYAAAAfFcSJAAAADUlEQVR42mNk+M9QDwADhgGAWjR9awAAAABJRU5ErkJggg=="
  Upload {
    client_file_name: "a.png",
    client_content_type: "image/png",
    bytes: codec.from_base64(png) else never,
  }
}

// Returns a new tester whom the producer has put on the panel.
pub fn seated(scene: Scene, name: Str) -> TestClient {
  (tester, id) = invited(name)
  scene.producer.send(Server.panel.add(scene.id, [id]))
  tester
}

// Returns the id of someone who is on the panel, and hasn't accepted their invitation.
pub fn seated_invitee(scene: Scene, name: Str) -> Text {
  scene.producer.send(Server.people.invite(name, "{name}@example.com", :tester))
  id = id_of(scene.producer, name)
  scene.producer.send(Server.panel.add(scene.id, [id]))
  id
}

pub fn testers(scene: Scene) -> List<Tester> {
  scene.producer.send(Server.panel.get(scene.id)).testers
}

pub fn new_code(scene: Scene) -> Text {
  scene.producer.send(Server.links.switch(scene.id, true))
  scene.producer.send(Server.panel.get(scene.id)).join_code else never
}

pub fn giving(scene: Scene, add_on_id: Str, prices: Prices) -> ExportCall<Prices?> {
  Server.answers.give(scene.id, add_on_id, Edit.of(none, some(prices)))
}

pub fn own_prices(scene: Scene, tester: TestClient) -> List<Prices?> {
  tester.send(Server.answers.mine(scene.id)).map(question => question.answer)
}

pub fn add_segment(scene: Scene, name: SegmentName) -> Segment {
  Segment { id: scene.producer.send(Server.segments.add(scene.id, name)), name }
}

pub fn moving(scene: Scene, to: Segment?, names: [Str]) -> ExportCall<()> {
  Server.segments.move(scene.id, to?.id, names.map(name => id_of(scene.producer, name)))
}

pub const untidy_list =
  "FLO@example.com, cy@example.com;ann@example.com\nflo@example.com hal@example.com oops"
