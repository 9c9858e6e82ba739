// Each drawing stands on the origin, and is about 50 wide.
import ../../rules/projects { Project }

pub view Building(project: Project) {
  match project {
    :hospital => {
      <path d="M-26 0v-22h14v-14h24v14h14v22z" fill="white"/>
      <path d="M-28-22h16M12-22h16M-14-36h28" stroke="#3d7ea6" stroke-width="3"/>
      <path d="M-5-26h10M0-31v10" stroke="#1e9a62" stroke-width="3.5"/>
      <path d="M-22-15h7v6h-7zM15-15h7v6h-7zM-5 0v-12h10v12z" fill="#3d7ea6"/>
    }
    :clinic => {
      <path d="M-14 0v-16h28v16z" fill="white"/>
      <path d="M-18-16l6-9h24l6 9z" fill="#3d7ea6"/>
      <path d="M-4-8h8M0-12v8" stroke="#1e9a62" stroke-width="3"/>
    }
    :school => {
      <path d="M-25 0v-18h19v-14h12v14h19v18z" fill="#fff1c9"/>
      <path d="M-29-17l5-8h18v8zM29-17l-5-8H6v8zM-9-31l9-9l9 9z" fill="#c8553d"/>
      <path d="M-20-12h10v6h-10zM10-12h10v6H10zM-4 0v-12h8v12z" fill="#3d7ea6"/>
      <circle cy="-24" r="3" fill="#c8553d"/>
    }
    :stadium => {
      <path d="M-25-14v-22M25-14v-22M-29-36h8M21-36h8" stroke="#53606b" stroke-width="2"/>
      <path d="M-28-16v10a28 9 0 0 0 56 0v-10z" fill="#e8e4dc"/>
      <ellipse cy="-16" rx="28" ry="10" fill="#d9534a" stroke="white" stroke-width="2"/>
      <ellipse cy="-14" rx="17" ry="5" fill="#54b265"/>
    }
    :airport => {
      <path d="M-38 10l4-9h70l4 9z" fill="#66717a"/>
      <path d="M-30 5.5h62" stroke="white" stroke-dasharray="5 4"/>
      <path d="M-26 0v-14q20-12 40 0v14zM18 0v-26h7v26z" fill="white"/>
      <path d="M-22-12h32v7h-32zM16-26l-2-8h15l-2 8z" fill="#3d7ea6"/>
    }
    :seawall => {
      <path d="M-42-26Q-12 0 44 6v9Q-14 9-44-18z" fill="#7d878f"/>
      <path d="M-42-26Q-12 0 44 6" fill="none" stroke="#dfe3e6" stroke-width="4"/>
    }
    :solar => for x in [-19, 0, 19] {
      <path d="M{x} 0v-6" stroke="#53606b" stroke-width="2"/>
      <path d="M{x - 10}-4l4-15h16l-4 15zm2-7.5h16m-6-7.5l-4 15" fill="#23408e" stroke="#cfe0ff"/>
    }
    :water => {
      <path d="M-20 0v-22a8 4 0 0 1 16 0v22zM-1 0v-14h22v14z" fill="white"/>
      <path d="M-4-20h14v6" fill="none" stroke="#3d7ea6" stroke-width="3"/>
      <path d="M-12-19c-7 9-3 11 0 11s7-2 0-11M5-10h10v5H5z" fill="#2b9fd8"/>
    }
    :wharf => {
      <path d="M-20 0v8M0 0v8M20 0v8" stroke="#5b4630" stroke-width="3"/>
      <path d="M-36-6h62v7h-62z" fill="#c9ced2"/>
      <path d="M-26-6v-9h16v9z" fill="#d9534a"/>
      <path d="M-9-6v-9H7v9zM-18-15v-9h16v9z" fill="#23408e"/>
      <path d="M16-6v-24l16 6v8" fill="none" stroke="white" stroke-width="2.5"/>
    }
    :market => {
      <path d="M-17 0v-18h34v18z" fill="#7a5636"/>
      <path d="M-18 0v-7h36v7z" fill="#fff1c9"/>
      <path d="M-21-20h42" stroke="white" stroke-width="9"/>
      <path d="M-21-20h42" stroke="#2b9fd8" stroke-width="9" stroke-dasharray="6"/>
    }
  }
}

// This stands for all the buildings that a ministry had before the plan.
pub view OldHouse(is_run_down: Bool) {
  <path d="M-14 0v-15h28v15z" fill={if is_run_down { "#bfb195" } else { "#fffaf0" }}/>
  <path d="M-10-11h6v5h-6zM3 0v-11h7v11z" fill="#53606b"/>
  if is_run_down {
    <path d="M-19-12l7-13l9 2l3 5l4-6l8-2l7 12z" fill="#8f4a25"/>
    <circle class="alarm" cx="-14" cy="-28" r="7.5" fill="#c4321c" stroke="white"/>
    <path d="M-14-32.5v5.5m0 1.5v2" stroke="white" stroke-width="2"/>
  } else {
    <path d="M-19-14l7-12h24l7 12z" fill="#0b7a80"/>
  }
}

pub view Crane() {
  <path
    class="crane"
    d="M18 0v-42M26-38H-10M18-44L-4-38"
    fill="none"
    stroke="#d97a06"
    stroke-width="2.5"
  />
  <path d="M-6-38v12" stroke="#333"/>
  <path d="M-13-26H1v4h-14z" fill="#53606b"/>
  <Fence/>
}

pub view Fence() {
  <path d="M-16 2v-7M16 2v-7" stroke="#53606b" stroke-width="2"/>
  <path d="M-20-4h40" stroke="white" stroke-width="4"/>
  <path d="M-20-4h40" stroke="#d97a06" stroke-width="4" stroke-dasharray="5"/>
}
