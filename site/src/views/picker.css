nav { display: flex; align-items: center }

.segmented { margin-right: 0.5rem }

span { min-width: 2.8rem; font-size: 0.9rem; text-align: center; white-space: nowrap }
