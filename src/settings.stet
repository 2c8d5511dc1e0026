// What the tutor chooses for a sheet, besides the letters.
import ./pages { Paper }

pub data Settings { title: Text, paper: Paper, step_limit: Size }
