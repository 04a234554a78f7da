// How an add-on is shown, to the studio and to testers alike.
import icons { Icon }
import ../../share/study_terms { Kind }
import ../../src/add_ons { AddOn }

pub view AddOnPitch(study_id: Text, add_on: AddOn) {
  <div class="pitch">
    <KindTile kind={add_on.details.kind}/>
    <div>
      <h3>{add_on.details.name}</h3>
      <small class="muted">{add_on.details.kind.label}</small>
      if not add_on.details.description.is_blank() { <p>{add_on.details.description}</p> }
    </div>
    if add_on.picture_id is some(id) {
      <a href="/pictures/{study_id}/{id}" target="_blank" rel="external">
        <img src="/pictures/{study_id}/{id}" alt="Artwork for {add_on.details.name}"/>
      </a>
    }
  </div>
}

pub view KindTile(kind: Kind) {
  <span class="kind-tile kind-{kind.name}">
    match kind {
      :chapter => <Icon name={icons.book_open}/>
      :costumes => <Icon name={icons.shirt}/>
      :character => <Icon name={icons.drama}/>
      :pass => <Icon name={icons.ticket}/>
      :bundle => <Icon name={icons.gift}/>
      :other => <Icon name={icons.sparkles}/>
    }
  </span>
}
