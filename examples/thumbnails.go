package photos

type result struct {
	thumbnail []byte
	err       error
}

// makeThumbnails returns at the first failure, and nobody receives the other results.
func makeThumbnails(photo []byte, sizes []int) ([][]byte, error) {
	results := make(chan result)
	for _, size := range sizes {
		go func() {
			thumbnail, err := resize(photo, size)
			results <- result{thumbnail, err}
		}()
	}

	var thumbnails [][]byte
	for range sizes {
		r := <-results
		if r.err != nil {
			return nil, r.err
		}
		thumbnails = append(thumbnails, r.thumbnail)
	}
	return thumbnails, nil
}

// archive hands its channel to a function that the model can't see into.
func archive(photo []byte) error {
	done := make(chan error)
	go upload(photo, done)
	return <-done
}
