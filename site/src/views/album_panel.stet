import ../rules/motifs { Junction, Motif, corners, rosettes }
import ../rules/pavement { ground }
import ../rules/spot { Spot }
import ../state/collecting
import ../state/viewpoint
import ./patches { Marked, Portrait }
import ./presses { OnceButton }
import ./wording

pub const motif_count = corners.size + rosettes.size

data Specimen { motif: Motif, junction: Junction }

// The album's pictures are of real places, which are found when the page is built.
const corner_specimens = corners.map(specimen_of)
const rosette_specimens = rosettes.map(specimen_of)

// The big rosettes are rare, so the search for each starts next to one.
table starting_spot(motif: Motif) -> Spot {
  :rosette(:dahlia)    => Spot { x: -3.8, y: -8.3 }
  :rosette(:sunflower) => Spot { x: 6.7, y: 6.2 }
  :rosette(:sun)       => Spot { x: -20.9, y: -2.8 }
  else                 => Spot {}
}

fn specimen_of(motif: Motif) -> Specimen {
  Specimen { motif, junction: motifs.find_nearest(motif, ground, starting_spot(motif)) }
}

pub view AlbumPanel() {
  if collecting.is_unreadable {
    <p class="alert warning" role="alert">
      "Your saved album couldn’t be read, so it starts afresh."
    </p>
  }
  <p id="sighting" role="status">
    match collecting.focus {
      :nothing => "Tap any point where stones meet to collect it. Press a blank card for a hint, or a full one to go back to it."
      :hint(_, motif) => "There’s a {motif.title()} at the ring. Tap it to collect it."
      :sighting(patch, motif, news) => {
        <strong>
          if news.is_empty() {
            "You have the {motif.title()}. "
          } else {
            "New: {news.map(it => it.title()).join(" and ")}! "
          }
        </strong>
        match motif {
          :corner(
            kind
          ) => "{kind.thick} thick and {if kind.thin == 0 { "no" } else { "{kind.thin}" }} thin meet here."
          :rosette(
            _
          ) => "These {wording.stones(patch.on, patch.stones.size)} look the same after a fifth of a turn."
        }
      }
    }
  </p>
  if collecting.found_count == motif_count {
    <p class="alert success">"Your album is complete."</p>
  }
  <Cards title="Corners" specimens={corner_specimens}/>
  <Cards title="Rosettes" specimens={rosette_specimens}/>
  <small>
    "Every rosette has a Star at its heart. For a big one, rise, find a Star, and come down on it."
  </small>
}

view Cards(title: Str, specimens: [Specimen]) {
  <h2>{title}</h2>
  <div class="cards">
    for index, specimen in specimens key index {
      (name, is_found) = (specimen.motif.title(), collecting.is_found(specimen.motif))
      <OnceButton
        class="plain"
        class.found={is_found}
        aria-label={if is_found { "Revisit your {name}" } else { "Find a {name}" }}
        on.click={collecting.seek(specimen.motif)}
      >
        <Picture of={specimen}/>
        {name}
      </OnceButton>
    }
  </div>
}

view Picture(of: Specimen) { <Portrait of={of.junction.patch(of.motif)}/> }

pub view AlbumMarks() {
  match collecting.focus {
    :nothing => {}
    :sighting(patch, _, _) => <Marked
      class="sighted"
      of={patch}
      lens={viewpoint.camera.lens(patch.on.level)}
    />
    :hint(junction, _) => {
      pixel = collecting.pixel_of(junction)
      <circle class="ring" cx={pixel.x} cy={pixel.y} r={collecting.ring_radius}/>
    }
  }
}
